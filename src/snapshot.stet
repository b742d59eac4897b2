// The name by which both ends know one version of a volume.
import cursor
import leb128
import sha256
import ./geometry { Geometry }
import ./hashing { Digest }
import ./pool

// The generation puts a volume's snapshots in order, and tells apart two that have the same bytes.
// The digest covers the volume's name, its geometry and every byte.
pub data Snapshot { generation: Size, digest: Digest }

pub fn Snapshot.of(
  name: Str,
  geometry: Geometry,
  generation: Size,
  tree_digest: Digest,
) -> Snapshot {
  claim result.generation == generation and result.is_of(name, geometry, tree_digest)

  var bytes = List<u8>()
  cursor.put_length_prefixed(edit bytes, name)
  bytes.put_le64(u64(geometry.block_size))
  bytes.put_le64(u64(geometry.block_count))
  bytes.extend(tree_digest)
  Snapshot { generation, digest: sha256.sha256(bytes) }
}

// Generation 0 is all zeros. Both ends start there, so a first full copy is an ordinary transfer.
pub fn Snapshot.blank(name: Str, geometry: Geometry) -> Snapshot {
  claim result.generation == 0 and result.is_of(name, geometry, repeated_byte(0, 32))

  Snapshot.of(name, geometry, 0, pool.hole_digest)
}

// Whether this names a tree with that digest.
pub spec fn Snapshot.is_of(self, name: Str, geometry: Geometry, tree_digest: [u8]) -> Bool {
  @digest == sha256.sha256_of(description(name, geometry, tree_digest))
}

pub spec fn description(name: Str, geometry: Geometry, tree_digest: [u8]) -> List<u8> {
  sizes = u64(geometry.block_size).le_bytes() + u64(geometry.block_count).le_bytes()
  leb128.encoding(name.size) + name.bytes + sizes + tree_digest
}
