// Chooses the hauls of a site with no rate. As much soil as possible is placed, and among the ways
// to do that, the one with the least hauling is chosen.
import ./flows { Ends, Link }
import ./layout
import ./work { Haul, Need, Source }

// The nodes are the sources, the needs, and then the two ends. The first links are the possible
// hauls.
pub fn cheapest(sources: [Source], needs: [Need]) -> List<Haul> {
  claim every haul in result { haul.amount > 0 }

  first_need = sources.size
  ends = Ends { start: first_need + needs.size, end: first_need + needs.size + 1 }

  var links = List<Link>()
  for i, source in sources {
    for j, need in needs {
      if need.takes_from(source.area) {
        links.push(Link {
          from: i,
          to: first_need + j,
          capacity: need.wanted,
          cost: hauling(source, need),
        })
      }
    }
  }

  haul_count = links.size
  for i, source in sources {
    links.push(Link { from: ends.start, to: i, capacity: source.available })
  }

  for j, need in needs {
    links.push(Link { from: first_need + j, to: ends.end, capacity: need.wanted })
  }

  carried = flows.cheapest(links, ends, :whole_units)
  var hauls = List<Haul>()
  for at, link in links[..haul_count] {
    if carried[at] > 0 {
      hauls.push(Haul { source: link.from, need: link.to - first_need, amount: u32(carried[at]) })
    }
  }

  hauls
}

// What it takes to deliver one compacted cubic metre, in loose cubic metres times decimetres. The
// distance isn't rounded first, as a priced trip's is, since no cost has to agree with it.
fn hauling(source: Source, need: Need) -> F64 {
  loose = F64(source.factors.swell) / F64(source.factors.compaction)
  decimetres = 10 * layout.distance(source.area, need.area)
  loose * decimetres
}
