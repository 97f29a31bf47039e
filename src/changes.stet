// The changes that the desk can ask for.
import ./local_time { Minute }
import ./schedule { Appointment, is_in_rest_of_day, Therapist }
import ./speakers { Speaker }

pub type Change =
  | book(Therapist, Appointment)
  | cancel(Therapist, start: Minute)
  | off(Therapist, from: Minute)
  | move(from: Therapist, start: Minute, to: Therapist, Appointment)
  | set_speaker(Therapist, Speaker)

// What came of an accepted change. An OFF gives the appointments that it canceled, earliest first.
pub type Outcome = done | day_off(canceled: List<Appointment>)

// Whether this asks for the appointment to be booked.
pub spec fn Change.books(self, therapist: Therapist, appointment: Appointment) -> Bool {
  self is :book(who, it) | :move(_, _, who, it) and who == therapist and it == appointment
}

// Whether this asks for the therapist's appointment at `start` to be canceled.
pub spec fn Change.cancels(self, therapist: Therapist, start: Minute) -> Bool {
  match self {
    :cancel(who, at) | :move(who, at, _, _) => who == therapist and at == start
    :off(who, from) => who == therapist and is_in_rest_of_day(start, from)
    :book(_, _) | :set_speaker(_, _) => false
  }
}
