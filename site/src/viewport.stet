// What part of the scan the charts show. They all share it, so that they line up.
import ./lab
import ./rules/plot { Span }

pub live across = Span { low: lab.scan.first_angle(), high: lab.scan.last_angle() }
