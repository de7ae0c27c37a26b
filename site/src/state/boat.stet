// The voyage that's under way.
import ../rules/signs
import ../rules/voyage { Voyage }

pub var voyage = Voyage()
pub live sky = @voyage.sky()
pub live sighting = signs.sighting(@voyage.place)

pub fn advance(seconds: F64) { _ = @voyage.advance(seconds) }
