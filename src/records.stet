// The rows that the server saves. A form shows the message that follows each `where`.
import server/private_rows { Private }
import ../share/phone { digits }

pub type CampaignName = Text
  where not it.is_blank() and it.char_count() <= 80, "Enter a name of up to 80 characters."

pub type PitchTitle = Text
  where not it.is_blank() and it.char_count() <= 60, "Enter a title of up to 60 characters."

pub type Script = Text
  where not it.is_blank() and it.char_count() <= 2_000,
    "Write the pitch, in up to 2,000 characters."

pub type WaitingDays = Int where 1 <= it <= 365, "Choose from 1 to 365 days."

pub data Pitch { title: PitchTitle, script: Script }

// What's being compared, and how long a prospect has to say yes.
pub data Terms { a: Pitch, b: Pitch, waiting_days: WaitingDays = 7 }

// Callers can take prospects only while it's open.
pub data Campaign { name: CampaignName, terms: Terms, is_open: Bool = false }

pub type ContactName = Text
  where not it.is_blank() and it.char_count() <= 100, "Enter a name of up to 100 characters."

pub type Phone = Text where it.char_count() <= 40 and digits(it).size >= 5, "Enter a phone number."

pub type Company = Text where it.char_count() <= 100, "Keep the company to 100 characters."
pub type Note = Text where it.char_count() <= 500, "Keep the note to 500 characters."

pub data Contact { name: ContactName, phone: Phone, company: Company = "", note: Note = "" }

// The page sends and receives a Contact. Whatever it mustn't see or set belongs beside that, here.
pub data Listing { contact: Contact }

// Only a yes is a success.
pub type Outcome = yes | no | undecided | not_reached

pub data Call {
  outcome: Outcome,
  note: Private<Note>,
  logged_by: Text,
  logged_at: Moment,
  asked_not_to_call: Bool = false,
}

// A lead's moving of one prospect from one caller to another.
pub data HandOver { from_id: Text, to_id: Text, handed_by: Text, handed_at: Moment }

pub type Reason = Text
  where not it.is_blank() and it.char_count() <= 200, "Give a reason of up to 200 characters."

pub data Lift { reason: Private<Reason>, lifted_by: Text, lifted_at: Moment }

// One number on the do-not-call list, as it was written. It's in force until it has a lift. If it
// came from a call, `prospect` has the campaign's id and the prospect's.
pub data Entry {
  phone: Private<Phone>,
  listed_by: Text,
  listed_at: Moment,
  prospect: (Text, Text)? = none,
  lift: Lift? = none,
}
