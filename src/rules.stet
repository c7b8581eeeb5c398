// What the audit and the slots' audit share: the rules that they report on, and their own way to
// count a majority, which is kept apart from the nodes'.
import ./config { Config, Name }
import ./history { Entry }

pub table Rule   | text: Str {
  edits_kept     | "no saved edit was lost, and no read was stale"
  changes_kept   | "every completed change is in the membership, and no refused one"
  safe_departure | "no host was told to switch off before its removal and the roster's move"
  never_hostless | "the roster always had a host"
  stays_readable | "no request was stuck while a majority was awake"
  slots_kept     | "no slot had two holders, no take or free was lost, and no refused one counted"
  slot_refusals  | "every refused take or free had grounds"
}

// The entry at which a rule was seen to be broken.
pub data Breach { rule: Rule, entry: Entry }

pub fn hosts_of(config: Config) -> Set<Name> { config.added.difference(config.retired) }

pub fn most_hosts(config: Config, passes: fn(Name) -> Bool) -> Bool {
  hosts = hosts_of(config)
  hosts.count(passes) > hosts.size / 2
}
