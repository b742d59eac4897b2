// The rule that spans both ends: the standby's bytes are the sender's.
import sha256
import ./collisions
import ./geometry { Geometry }
import ./hashing { is_standard }
import ./image { Image }
import ./receiver { Receiver }
import ./snapshot { Snapshot }
import ./tree
import ./volume { Volume }

// Reading the standby gives what reading the same snapshot of the volume does. That holds for any
// receiver and any volume, so it's true whatever was written, dropped, sent or lost before.
pub fn reads_agree(volume: Volume, standby: Receiver, start: Int, size: Size) -> Bool {
  spec ours = volume.image_of(standby.exposed)

  claim if succeeds
      and is_standard()
      and (standby.name, standby.geometry()) == (volume.name, volume.geometry())
      and not may_collide(ours, standby.image(), volume.name, volume.geometry()) {
    result
  }

  var sent = List.filled(size, u8(0)), received = List.filled(size, u8(0))
  volume.read_snapshot(standby.exposed, start, edit sent)
  standby.read(start, edit received)
  proof {
    volume.image_is_named(standby.exposed)
    standby.image_is_named()
    if is_standard() and (standby.name, standby.geometry()) == (volume.name, volume.geometry()) {
      same_snapshot_is_same_bytes(
        ours,
        standby.image(),
        standby.exposed,
        volume.name,
        volume.geometry(),
        start,
        size / volume.geometry().block_size,
      )
    }
  }

  received == sent
}

// Whether a collision in SHA-256 gives these two trees the same name.
spec fn may_collide(one: Image, other: Image, name: Str, geometry: Geometry) -> Bool {
  height = tree.height_for(geometry)
  first = snapshot.description(name, geometry, one.digest(height, 0))
  second = snapshot.description(name, geometry, other.digest(height, 0))
  collisions.has_collision(one, other)
    or (first != second and sha256.sha256_of(first) == sha256.sha256_of(second))
}

proof fn same_snapshot_is_same_bytes(
  one: Image,
  other: Image,
  named: Snapshot,
  name: Str,
  geometry: Geometry,
  start: Int,
  count: Int,
) {
  spec size = geometry.block_size

  require is_standard(), 0 <= start, start + count <= geometry.block_count
  require tree.is_tree_of(one, named, name, geometry), tree.is_tree_of(other, named, name, geometry)

  claim may_collide(one, other, name, geometry)
    or one.bytes(start, count, size) == other.bytes(start, count, size)

  if may_collide(one, other, name, geometry) { return }
  height = tree.height_for(geometry)
  collisions.same_digest_is_same_bytes(one, other, height, size, start, count)
}
