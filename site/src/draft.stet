// The newsletter that's being written.
import ./rules/message { compose }
import ./rules/samples

pub var newsletter = samples.example()
pub live editions = compose(@newsletter)
