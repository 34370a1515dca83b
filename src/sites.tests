fn covers(listed: [Str], host: Str) -> Bool {
  var sites = Sites()
  for each in listed { sites.add(each) }
  sites.covers(host)
}

test "a site covers itself and the hosts under it, and no other" {
  listed = ["Bank.Example", "b.test", "bÄnk.test"]
  for host in ["bank.example", "a.b.bank.example", "é.b.test", "bÄnk.test"] {
    expect covers(listed, host)
  }

  for host in [
    "", "example", "mybank.example", "my-b.test", "b.test.evil.test", "b.test.", "bänk.test",
  ] {
    expect not covers(listed, host)
  }
}
