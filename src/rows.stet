// The terms in which claims speak of a sample's text.
import ./marker { blanks }

// One line as it's written. The blanks around its markers count as part of them.
pub spec data Row { code: [u8], markers: [u8], ending: [u8] }

pub spec fn Row.text(self) -> [u8] { @code + @markers + @ending }

pub spec fn is_blanks(text: [u8]) -> Bool { text.all(byte => blanks.has(byte)) }
