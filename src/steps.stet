// What a sequence is made of, as a marketer writes it.
import json { Json }

const name_characters = ascii_set("abcdefghijklmnopqrstuvwxyz0123456789-_")

// A name has one spelling, so a handoff can't miss its target by a capital or a space.
pub type Name = Text
  where 1 <= it.size <= 64 and it.bytes.all(byte => name_characters.has(byte)),
    "must have 1 to 64 lower-case letters, digits, dashes or underscores"

pub type Label = Text
  where not it.is_blank() and it.char_count() <= 200, "must have 1 to 200 characters"

pub type Hours = Int where 0 <= it <= 87_600  // ten years

// Wherever `next` is left out, the route ends.
pub type Step = email(Email) | wait(Wait) | branch(Branch) | handoff(Handoff)
pub Step is Json { tag = :member("type") }

pub data Email { id: Name, subject: Label, offer: Label? = none, next: Name? = none }
pub data Wait { id: Name, hours: Hours, next: Name? = none }
pub data Branch { id: Name, arms: Arms }

// The prospect leaves this sequence, and begins the other at its first step.
pub data Handoff { id: Name, sequence: Name }

pub type Arms = List<Arm> where not it.is_empty(), "must have at least one arm"
pub data Arm { when: Condition, note: Label? = none, next: Name? = none }

// These are cases and not free text, so that a misspelled unsubscribe is refused and not
// overlooked.
pub type Condition = opened | clicked | replied | purchased | unsubscribed | matches | otherwise

// A prospect begins at the first one.
pub type Steps = List<Step> where not it.is_empty(), "must have at least one step"
