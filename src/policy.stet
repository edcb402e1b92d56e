// A firewall's ordered list of rules, and what it does with a connection.
import json { Json }

const name_bytes = ascii_set_where(c => c is 'a'..='z' | 'A'..='Z' | '0'..='9' | '-' | '_')

// The name of a firewall, a rule or a required connection.
pub type Name = Text
  where 1 <= it.size <= 64 and it.skip(0, name_bytes) == it.size,
    "must be 1 to 64 letters, digits, hyphens or underscores"

pub type Action = allow | deny
pub Action is Json

pub data Policy { default_action: Action }
