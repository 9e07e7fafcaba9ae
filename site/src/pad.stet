// The surveyor's pad: the survey that she's filling in, and where she has got to on her walk.
import ./questions { Stop }
import ./survey { Answer, Survey }

pub var current = Survey()
pub var stop = Stop.work

pub fn walk_to(next: Stop) { @stop = next }

pub fn give(answer: Answer) { @current.give(answer) }

pub fn withdraw(answer: Answer) { @current.withdraw(answer) }
