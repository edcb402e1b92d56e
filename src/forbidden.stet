// The connections that must stay shut, and what it means for one to leak.
import json { Json }
import ./policy { Policy }
import ./routed { Routed }
import ./traffic { Connection }

// A connection that gets through, and the rule that allows it at each firewall on the way.
pub data Passage { example: Connection, allowed_by: List<Allowance> }

// `rule` is none if it's the firewall's default.
pub data Allowance { firewall: Text, rule: Text? }
pub Allowance is Json { writes_null = true }

// The example is forbidden, and each rule that's named really does allow it.
pub spec fn Passage.is_real(self, forbidden: Routed, list_of: fn(Text) -> Policy?) -> Bool {
  forbidden.traffic.has(@example)
    and @allowed_by.size == forbidden.route.size
    and every i, hop in forbidden.route {
      list_of(hop) is some(list)
        and list.decide(@example) == :allow
        and @allowed_by[i].firewall == hop
        and @allowed_by[i].rule == list.deciding_name(@example)
    }
}

// `after_installing` is none if it leaks on the current lists.
pub data Leak { name: Text, is_temporary: Bool, after_installing: Text?, passage: Passage }
