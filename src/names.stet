// The names that statements are found by.

// It's compared exactly as printed, so 0042 and 42 are different accounts.
pub type AccountNumber = Text
  where is_account_number(it),
    "must be up to 32 letters, digits and hyphens, with at least one digit"

// Asking for a digit keeps the word after an empty field from being read as an account.
fn is_account_number(text: Str) -> Bool {
  text.size <= 32
    and text.bytes.any(byte => byte.is_digit())
    and text.bytes.all(byte => byte.is_digit() or byte.is_letter() or byte == '-')
}
