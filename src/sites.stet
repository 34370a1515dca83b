// The hosts that follow a "to" in a policy.

pub type Sites { pub readonly hosts: Set<Text> = Set(), longest: Size = 0 }
  claim every host in @hosts { host.size <= @longest }

pub fn Sites.new() -> Sites { Sites {} }

pub fn Sites.add(edit self, host: Str) {
  claim every each: Text {
    @hosts.has(each) == ((old @hosts).has(each) or each == host.lower_ascii())
  }

  @longest = max(@longest, host.size)
  @hosts.add(host.lower_ascii())
}

// The host is the site, or ends with a period and the site.
pub spec fn is_under(host: [u8], site: [u8]) -> Bool {
  start = host.size - site.size
  start >= 0 and host[start..] == site and (start == 0 or host[start - 1] == '.')
}

// Looks each ending of the host up, so that a long list costs no more than a short one.
pub fn Sites.covers(self, host: Str) -> Bool {
  claim result == any site in @hosts { is_under(host, site) }

  for start in max(host.size - @longest, 0)..=host.size {
    if (start == 0 or host[start - 1] == '.') and @hosts.has(host[start..]) { return true }
  }

  false
}
