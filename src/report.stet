// The tiny report that one run leaves: how it ended, and what its samples showed.
//
// The samples are a series of LEB128 numbers. Each site that was sampled has, in order of site:
//
//   a header   8 * the number of sites skipped since the last one, plus a bit for each outcome seen
//   counts     how often each of those outcomes was seen
//
// A site that wasn't sampled takes no space, and most others take two or three bytes.
import leb128
import ./machine { Crash }
import ./program { Outcome, Outcomes, SiteId }

// How many of a run's samples at one site showed each outcome.
pub data Sighting { site: SiteId, counts: [Size; 3] } where counts[0] + counts[1] + counts[2] > 0

pub fn Sighting.samples(self) -> Int { @counts[0] + @counts[1] + @counts[2] }

// Returns the outcomes that were seen at least once.
pub fn Sighting.outcomes(self) -> Outcomes {
  u8(Int(@counts[0] > 0) + 2 * Int(@counts[1] > 0) + 4 * Int(@counts[2] > 0))
}

// Whether any of its samples showed one of these outcomes.
pub spec fn Sighting.shows(self, outcomes: Outcomes) -> Bool {
  (outcomes & 0b001 != 0 and @counts[0] > 0)
    or (outcomes & 0b010 != 0 and @counts[1] > 0)
    or (outcomes & 0b100 != 0 and @counts[2] > 0)
}

// `contents` is what was packed. It's only there for claims, and takes no space.
pub type Report {
  pub readonly crash: Crash?,
  pub readonly contents: ProofOnly<List<Sighting>>,
  packed: List<u8>,
}
  claim is_by_site(@contents) and @packed == packing(@contents, 0)

pub spec fn is_by_site(sightings: [Sighting]) -> Bool {
  every i in 0..sightings.size {
    every j in i + 1..sightings.size { sightings[i].site < sightings[j].site }
  }
}

// What the run sampled at the site, if anything.
pub spec fn Report.content_at(self, site: Int) -> Sighting? {
  @contents.first_where(sighting => sighting.site == site)
}

// How many of the run's samples at the site showed the outcome.
pub spec fn Report.count(self, site: Int, outcome: Outcome) -> Int {
  if @content_at(site) is some(sighting) { sighting.counts[outcome] } else { 0 }
}

spec fn count_bytes(count: Int) -> List<u8> {
  if count > 0 { leb128.encoding(count) } else { [] }
}

spec fn header_of(sighting: Sighting, next_site: Int) -> Int {
  8 * max(sighting.site - next_site, 0) + sighting.outcomes()
}

spec fn sighting_bytes(sighting: Sighting, next_site: Int) -> List<u8> {
  leb128.encoding(header_of(sighting, next_site))
    + count_bytes(sighting.counts[0])
    + count_bytes(sighting.counts[1])
    + count_bytes(sighting.counts[2])
}

spec fn packing(sightings: [Sighting], next_site: Int) -> List<u8> {
  first = sightings.first() else return []
  sighting_bytes(first, next_site) + packing(sightings[1..], first.site + 1)
}

inline fn put_count(edit packed: List<u8>, count: Size) {
  claim packed == old packed + count_bytes(count)

  if count > 0 { leb128.put(edit packed, u64(count)) }
}

inline fn put_sighting(edit packed: List<u8>, sighting: Sighting, next_site: Int) {
  proved require 0 <= next_site <= sighting.site
  claim packed == old packed + sighting_bytes(sighting, next_site)

  leb128.put(edit packed, u64(8 * (Int(sighting.site) - next_site) + sighting.outcomes()))
  for count in sighting.counts { put_count(edit packed, count) }
}

pub fn Report.new(crash: Crash?, sightings: [Sighting]) -> Report {
  require every i in 1..sightings.size { sightings[i - 1].site < sightings[i].site }
  claim result.crash == crash and result.contents == sightings

  var packed = List<u8>(), next_site = 0
  packed.reserve(3 * sightings.size)
  for at, sighting in sightings {
    invariant next_site == if at == 0 { 0 } else { sightings[at - 1].site + 1 }
    invariant packed + packing(sightings[at..], next_site) == packing(sightings, 0)

    put_sighting(edit packed, sighting, next_site)
    next_site = Int(sighting.site) + 1
  }

  Report { crash, contents: proof_only(sightings), packed }
}

pub fn Report.failed(self) -> Bool { @crash is not none }
pub fn Report.packed_size(self) -> Size { @packed.size }

// `unread` is what the bytes from `at` on stand for.
type Reader { packed: [u8], unread: ProofOnly<List<Sighting>>, at: Int = 0, next_site: Int = 0 }
  claim 0 <= @at <= @packed.size and @packed[@at..] == packing(@unread, @next_site)
  claim is_by_site(@unread) and 0 <= @next_site
  claim every sighting in @unread { @next_site <= sighting.site }

spec fn Reader.remaining(self) -> List<Sighting> { @unread }

inline fn read_number(packed: [u8], edit at: Int, written: ProofOnly<Size>) -> Size {
  proved require 0 <= at <= packed.size and packed[at..].starts_with(leb128.encoding(written))
  claim result == written and at == old at + leb128.encoding(written).size

  Int(leb128.read(packed, edit at) else panic("a report is only packed by Report.new"))
}

Reader is Iterator {
  fn next(edit self) -> Sighting? {
    claim if result is some(sighting) {
      (old self).remaining() == [sighting] + @remaining()
    } else {
      (old self).remaining() == []
    }

    if @at == @packed.size { return none }
    spec first = @unread[0]
    header = read_number(@packed, edit @at, proof_only(header_of(first, @next_site)))
    site = @next_site + header / 8
    @next_site = site + 1
    var counts: [Size; 3] = [0; 3]
    for outcome in 0..3 {
      if (header >> outcome) & 1 == 1 {
        counts[outcome] = read_number(@packed, edit @at, proof_only(first.counts[outcome]))
      }
    }

    @unread = proof_only(@unread[1..])
    Sighting { site: u32(site), counts }
  }
}

pub fn Report.sightings(self) -> List<Sighting> {
  claim result == @contents

  Reader { packed: @packed, unread: @contents }.list()
}

// Returns none if the run has no sample of the site, so that nothing is known about it.
pub fn Report.sighting_at(self, site: SiteId) -> Sighting? {
  claim result == @content_at(site)

  var reader = Reader { packed: @packed, unread: @contents }
  while reader.next() is some(sighting) and sighting.site <= site {
    if sighting.site == site { return sighting }
  }

  none
}
