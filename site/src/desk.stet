// The puzzle that's being worked on.
import ./reach { solving_steps }
import ./sample { sample }

pub var puzzle = sample()

pub live steps = solving_steps(@puzzle)
