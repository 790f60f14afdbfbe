// The transmission that's on the bench.
import ./rules/examples

pub live unit = examples.four_speed()
