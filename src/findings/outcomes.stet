// What can become of an expected document.
part of findings

// What became of one expected document.
pub data Outcome { item: Expected, answer: Answer?, is_waived: Bool = false }

pub data Answer { place: Place, file: Received, fit: Fit, is_accepted: Bool }

// The position of a file among those received, and of one document among those that its name
// offers.
pub data Place { file: Size, offer: Size }

pub type Status = confirmed | doubtful | accepted | waived | missing

pub fn Outcome.status(self) -> Status {
  answer = @answer else return if @is_waived { :waived } else { :missing }
  if answer.fit.is_confirmed() { return :confirmed }
  if answer.is_accepted { :accepted } else { :doubtful }
}
