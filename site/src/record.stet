// The Record: how each of the student's latest questions went at the first try.
import json { Json }
import ./mistakes { Mistake }
import ./outcome { Outcome }
import ./parallel { are_parallel, fits_just_the_parallel }
import ./plane { Indices, Plane }
import ./question { Direction }

pub data Entry { direction: Direction, indices: Indices, outcome: Outcome }

const most_entries = 100

// The newest entry is first.
pub type Record { pub readonly entries: List<Entry> = [] }
pub Record is Json

pub fn Record.new() -> Record { Record {} }

pub fn Record.add(edit self, entry: Entry) {
  // Just one entry is added, and only those past the hundredth are lost.
  claim @entries == [entry] + (old @entries)[..min(old @entries.size, 99)]

  @entries.insert(0, entry)
  @entries.truncate(most_entries)
}

// Whether this plane or a parallel one has been asked, in either direction and with any outcome.
pub fn Record.holds(self, plane: Plane) -> Bool {
  claim result == @entries.any(entry => are_parallel(plane.indices, entry.indices))

  prove every entry in @entries {
    plane.fits(entry.indices) == are_parallel(plane.indices, entry.indices)
  } by {
    fits_just_the_parallel(plane, plane.indices, entry.indices)
  }

  @entries.any(entry => plane.fits(entry.indices))
}

pub fn Record.right_count(self) -> Int { @entries.count(entry => entry.outcome is :right) }

pub fn Record.count_of(self, mistake: Mistake) -> Int {
  @entries.count(entry => entry.outcome.has(mistake))
}
