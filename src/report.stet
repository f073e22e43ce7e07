// The tiny report that one run leaves: how it ended, and what its samples showed.
//
// The samples are a series of LEB128 numbers. Each site that was sampled has, in order of site:
//
//   a header   8 * the number of sites skipped since the last one, plus a bit for each outcome seen
//   counts     how often each of those outcomes was seen
//
// A site that wasn't sampled takes no space, and most others take two or three bytes.
import leb128
import ./machine { Crash }
import ./program { Outcomes, SiteId }

// How many of a run's samples at one site showed each outcome.
pub data Sighting { site: SiteId, counts: [Size; 3] } where counts[0] + counts[1] + counts[2] > 0

pub fn Sighting.samples(self) -> Int { @counts[0] + @counts[1] + @counts[2] }

// Returns the outcomes that were seen at least once.
pub fn Sighting.outcomes(self) -> Outcomes {
  u8(Int(@counts[0] > 0) + 2 * Int(@counts[1] > 0) + 4 * Int(@counts[2] > 0))
}

pub type Report { pub readonly crash: Crash?, packed: List<u8> }

pub fn Report.new(crash: Crash?, sightings: [Sighting]) -> Report {
  require every i in 1..sightings.size { sightings[i - 1].site < sightings[i].site }

  var packed = List<u8>(), next_site = 0
  packed.reserve(3 * sightings.size)
  for sighting in sightings {
    leb128.put(edit packed, u64(8 * (Int(sighting.site) - next_site) + sighting.outcomes()))
    for count in sighting.counts {
      if count > 0 { leb128.put(edit packed, u64(count)) }
    }

    next_site = Int(sighting.site) + 1
  }

  Report { crash, packed }
}

pub fn Report.failed(self) -> Bool { @crash is not none }
pub fn Report.packed_size(self) -> Size { @packed.size }

type Reader { packed: [u8], at: Int = 0, next_site: Int = 0 }

inline fn Reader.number(edit self) -> Size {
  Int(leb128.read(@packed, edit @at) else panic("a report is only packed by Report.new"))
}

Reader is Iterator {
  fn next(edit self) -> Sighting? {
    if @at == @packed.size { return none }
    header = @number()
    site = @next_site + header / 8
    @next_site = site + 1
    var counts: [Size; 3] = [0; 3]
    for outcome in 0..3 {
      if (header >> outcome) & 1 == 1 { counts[outcome] = @number() }
    }

    Sighting { site: u32(site), counts }
  }
}

pub fn Report.sightings(self) -> List<Sighting> { Reader { packed: @packed }.list() }

// Returns none if the run has no sample of the site, so that nothing is known about it.
pub fn Report.sighting_at(self, site: SiteId) -> Sighting? {
  var reader = Reader { packed: @packed }
  while reader.next() is some(sighting) and sighting.site <= site {
    if sighting.site == site { return sighting }
  }

  none
}
