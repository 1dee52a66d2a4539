// The rows that the server saves. A form shows the message that follows each `where`.

pub type CampaignName = Text
  where not it.is_blank() and it.char_count() <= 80, "Enter a name of up to 80 characters."

pub type PitchTitle = Text
  where not it.is_blank() and it.char_count() <= 60, "Enter a title of up to 60 characters."

pub type Script = Text
  where not it.is_blank() and it.char_count() <= 2_000,
    "Write the pitch, in up to 2,000 characters."

pub type WaitingDays = Int where 1 <= it <= 365, "Choose from 1 to 365 days."

pub data Pitch { title: PitchTitle, script: Script }

// What's being compared, and how long a prospect has to say yes.
pub data Terms { a: Pitch, b: Pitch, waiting_days: WaitingDays = 7 }

// Callers can take prospects only while it's open.
pub data Campaign { name: CampaignName, terms: Terms, is_open: Bool = false }
