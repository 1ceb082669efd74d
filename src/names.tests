test is_month {
  "2026-01" => true
  "2026-12" => true
  "2026-00" => false
  "2026-13" => false
  "2026-1"  => false
  "2026-+1" => false
  "26-12"   => false
  ""        => false
}

test is_account_number {
  "KE-0042"      => true
  "1".repeat(32) => true
  "1".repeat(33) => false
  "TILL"         => false
  "1/2"          => false
  ""             => false
}
