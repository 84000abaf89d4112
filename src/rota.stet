// Who is meant to be on shift, and when.
import ./county { PlaceId, name_key }

pub data Shift { crew: Text, base: PlaceId, start: Moment, end: Moment } where start < end

// Whether one crew would be on both at once. Back-to-back shifts don't clash.
spec fn clash(a: Shift, b: Shift) -> Bool {
  name_key(a.crew) == name_key(b.crew) and a.start < b.end and b.start < a.end
}

pub type Rota {
  pub readonly shifts: List<Shift> = [],
  // The same shifts, by the key of their crew's name.
  by_crew: Map<Text, List<Shift>> = Map(),
}
  claim every shift in @shifts {
    @by_crew.get(name_key(shift.crew)) is some(own) and own.has(shift)
  }

  claim every i in 0..@shifts.size {
    every j in 0..i { not clash(@shifts[i], @shifts[j]) }
  }

pub fn Rota.new() -> Rota { Rota {} }

// Returns false, and leaves the shift out, if it overlaps another of its crew's.
pub fn Rota.add(edit self, shift: Shift) -> Bool {
  claim @shifts == if result { old @shifts + [shift] } else { old @shifts }

  edit own = @by_crew.get_or_insert(name_key(shift.crew), [])
  if own.any(other => shift.start < other.end and other.start < shift.end) { return false }
  own.push(shift)
  @shifts.push(shift)
  true
}
