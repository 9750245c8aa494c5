// How each cutting stands now. Its own entry never changes, so this is read from later ones.
part of logbook

pub fn Logbook.confirmed_cutting(self, number: Int) -> Cutting? {
  if number < 1 or number > @entries.size { return none }
  saved = @entries[number - 1]
  if saved.status is :confirmed and saved.subject is :cutting(cutting) { cutting } else { none }
}

// The correction that's in force. Only one waits for each cutting, so the last one written is also
// the last one confirmed.
pub fn Logbook.correction_of(self, number: Int) -> Correction? {
  @entries.last_where(it => it.corrects(number) and it.status is :confirmed)?.correction()
}

// What the cutting with that number counts as, which is 0 once it's struck out.
pub fn Logbook.volume_of(self, number: Int, cutting: Cutting) -> CubicMeters {
  correction = @correction_of(number) else return cutting.volume
  correction.volume else 0
}

pub fn Logbook.correction_refusal(self, correction: Correction) -> CallError? {
  number = correction.cutting
  cutting = @confirmed_cutting(number)
    else return calls.invalid("Only a confirmed cutting can be corrected.")
  volume = @volume_of(number, cutting)
  if volume == 0 {
    calls.invalid("That cutting has been struck out, so it can't be corrected.")
  } else if @entries.any(it => it.corrects(number) and it.status is :waiting) {
    calls.invalid("A correction of that cutting is already waiting.")
  } else if correction.volume is some(corrected) and corrected == volume {
    calls.invalid("That's the volume that it has now.", field: "volume")
  } else {
    none
  }
}
