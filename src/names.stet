// The names that statements are found by.

pub const max_account_bytes = 32

// It's compared exactly as printed, so 0042 and 42 are different accounts.
pub type AccountNumber = Text
  where is_account_number(it),
    "must be up to 32 letters, digits and hyphens, with at least one digit"

// Asking for a digit keeps the word after an empty field from being read as an account.
fn is_account_number(text: Str) -> Bool {
  text.size <= max_account_bytes
    and text.bytes.any(byte => byte.is_digit())
    and text.bytes.all(byte => byte.is_digit() or byte.is_letter() or byte == '-')
}

pub type Month = Text where is_month(it), "must be a month, such as 2026-12"

fn is_month(text: Str) -> Bool {
  (year, rest) = text.cut('-')
  month = rest else return false
  year.size == 4
    and year.to_u64() is not none
    and month.size == 2
    and month.to_u64() is some(1..=12)
}
