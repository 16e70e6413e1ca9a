// The bristle is a row of sections, each of which coils by its own moisture.
import json { Json }

pub const soaked = 10_000

// The first sections wind into the corkscrew. The rest are the tail, which curves into a sickle.
pub const screw_sections = 6
pub const section_count = 10

// How far a section winds when it's bone dry, in degrees.
pub const tightest_coil = 300

pub type Moisture = Int where 0 <= it <= soaked

// How readily a section takes up water and gives it off.
pub type Pace = Int where 4 <= it <= 10

// Air brings a section toward its own humidity, and brisk air does that sooner.
pub table Air | humidity: Moisture | briskness: Int {
  shade       | 6000               | 1
  sunlight    | 0                  | 9
  mist        | 10_000             | 16
  daylight    | 0                  | 6
  dew         | 10_000             | 8
}

pub data Section { moisture: Moisture, pace: Pace }
pub Section is Json

// How far the section has wound, in degrees.
pub fn Section.coil(self) -> Int {
  claim 0 <= result <= tightest_coil
  claim if @moisture == soaked { result == 0 }
  claim if @moisture == 0 { result == tightest_coil }

  (soaked - @moisture) * tightest_coil / soaked
}

// Nothing but moisture decides a section's coil, and drying never loosens it.
pub proof fn drier_is_tighter(drier: Section, damper: Section) {
  claim if drier.moisture <= damper.moisture { drier.coil() >= damper.coil() }
}

// The coil as a fraction, from 0 when it's straight to 1 when it's fully wound.
pub fn Section.tightness(self) -> F64 { F64(@coil()) / F64(tightest_coil) }

// The section as it is after one tick in this air.
pub fn Section.after(self, air: Air) -> Section {
  claim result.pace == @pace
  claim if @moisture < air.humidity { @moisture < result.moisture <= air.humidity }
  claim if @moisture > air.humidity { @moisture > result.moisture >= air.humidity }
  claim if @moisture == air.humidity { result.moisture == @moisture }

  most = @pace * air.briskness / 2
  moisture = if @moisture < air.humidity {
    min(@moisture + most, air.humidity)
  } else {
    max(@moisture - most, air.humidity)
  }

  Section { moisture, pace: @pace }
}

pub type Bristle { pub readonly sections: List<Section> }
  claim @sections.size == section_count

pub Bristle is Json

pub fn Bristle.new(moisture: Moisture, paces: [Pace]) -> Bristle {
  require paces.size == section_count

  Bristle { sections: paces.map(pace => Section { moisture, pace }) }
}

// Gives each section one tick of the air that it's in.
pub fn Bristle.breathe(edit self, airs: [Air]) {
  require airs.size == section_count
  claim every i in 0..section_count { @sections[i] == (old @sections[i]).after(airs[i]) }

  @sections = List.filled_by(section_count, i => @sections[i].after(airs[i]))
}

// How far the whole corkscrew has wound, in degrees.
pub fn Bristle.winding(self) -> Int { @sections[..screw_sections].sum(section => section.coil()) }
