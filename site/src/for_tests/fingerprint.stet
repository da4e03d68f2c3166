// Saved labels and shared links rely on a number always giving the same slice. The tests and
// slow/every_slice.sh compare these fingerprints with the ones that the slices had when published.
import codec
import sha256 { sha256 }
import ../rock/slice { Slice }

// It covers the order of the minerals, each grain by its id, and when each cell froze to which.
pub fn of_slice(slice: Slice) -> Text {
  var facts = List<u8>()
  facts.extend("{slice.texture.name} {slice.suite.minerals.map(mineral => mineral.name).join(" ")}")
  for grain in slice.rock.grains {
    facts.extend(" {grain.mineral.name} {grain.nucleus} {grain.axis} {grain.lean()}")
    facts.extend(" {grain.mineral.hue.delay + grain.extra_delay} {grain.mineral.stripes.name}")
  }

  for owner in slice.rock.owners { facts.put_be16(u16(owner)) }
  for rank in slice.rock.ranks { facts.put_be32(u32(rank)) }
  of_bytes(facts)
}

pub fn of_bytes(facts: [u8]) -> Text { codec.hex(sha256(facts)[..8]) }
