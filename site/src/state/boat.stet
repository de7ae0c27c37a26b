// The voyage that's under way.
import ../rules/voyage { Voyage }

pub var voyage = Voyage()
pub live sky = @voyage.sky()

pub fn advance(seconds: F64) { _ = @voyage.advance(seconds) }
