// A debt is one lost rest day, which the screens call a claim. That word is reserved in Stet.
import time { Date }

pub type Note = Text where it.char_count() <= 300, "Keep this to 300 characters."

// What's said about one cancellation.
pub data Report { day: Date, announced_on: Date, reason: Note } where announced_on <= day

pub data Debt { report: Report }
