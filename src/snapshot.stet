// The name by which both ends know one version of a volume.
import cursor
import sha256
import ./geometry { Geometry }
import ./hashing { Digest }
import ./pool

// The generation puts a volume's snapshots in order, and tells apart two that have the same bytes.
// The digest covers the volume's name, its geometry and every byte.
pub data Snapshot { generation: Size, digest: Digest }

pub fn Snapshot.of(
  name: Str,
  geometry: Geometry,
  generation: Size,
  tree_digest: Digest,
) -> Snapshot {
  claim result.generation == generation

  var description = List<u8>()
  cursor.put_length_prefixed(edit description, name)
  description.put_le64(u64(geometry.block_size))
  description.put_le64(u64(geometry.block_count))
  description.extend(tree_digest)
  Snapshot { generation, digest: sha256.sha256(description) }
}

// Generation 0 is all zeros. Both ends start there, so a first full copy is an ordinary transfer.
pub fn Snapshot.blank(name: Str, geometry: Geometry) -> Snapshot {
  Snapshot.of(name, geometry, 0, pool.hole_digest)
}
