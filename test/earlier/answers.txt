/firewalls 200 {"firewalls":[{"name":"core","rule_count":0,"last_batch":"066488a8e86f985e35161c4d6074ea1d"},{"name":"old","rule_count":0,"last_batch":"066488a8e86f985e35161c4d6074ea1d"},{"name":"ward","rule_count":1,"last_batch":"066488a8e86f985e35161c4d6074ea1d"}],"next":null}
/batches 200 {"batches":[{"id":"066488a8e89a90f5bf041f36d8efd8b8","title":"Block guests in old","install_order":["old"],"status":"open","uploaded":{"by":"ann","at":"2027-01-08T05:59:32.410Z"},"decided":null,"effects":[{"firewall":"old","opened":0,"closed":1}]},{"id":"066488a8e86f985e35161c4d6074ea1d","title":"Merge the blocks","install_order":["core","old","ward"],"status":"accepted","uploaded":{"by":"ann","at":"2027-01-08T05:59:32.399Z"},"decided":{"by":"bo","at":"2027-01-08T05:59:32.401Z"},"effects":[{"firewall":"core","opened":1,"closed":0},{"firewall":"old","opened":1,"closed":0},{"firewall":"ward","opened":0,"closed":1}]}],"next":null}
/required-connections 200 {"required_connections":[{"name":"lab","route":["ward","old","core"],"protocol":"tcp","source":"10.1.0.0/16","source_port":"any","destination":"10.9.0.5","destination_port":"2575"}],"next":null}
/forbidden-connections 200 {"forbidden_connections":[{"name":"guests","route":["ward","old","core"],"protocol":"tcp","source":"10.50.0.0/16","source_port":"any","destination":"10.9.0.0/24","destination_port":"any"},{"name":"high","route":["ward","old","core"],"protocol":"tcp","source":"10.50.128.0/17","source_port":"any","destination":"10.9.0.0/24","destination_port":"any"},{"name":"low","route":["ward","old","core"],"protocol":"tcp","source":"10.50.0.0/17","source_port":"any","destination":"10.9.0.0/24","destination_port":"any"}],"next":null}
/batches/066488a8e86f985e35161c4d6074ea1d/lists 409 {"error":"leaks","message":"A forbidden connection would get through.","leaks":[{"forbidden_connection":"guests","temporary":true,"after_installing":"core","example":{"protocol":"tcp","source":"10.50.0.1","source_port":49152,"destination":"10.9.0.1","destination_port":443},"allowed_by":[{"firewall":"ward","rule":null},{"firewall":"old","rule":null},{"firewall":"core","rule":null}]},{"forbidden_connection":"high","temporary":true,"after_installing":"old","example":{"protocol":"tcp","source":"10.50.128.1","source_port":49152,"destination":"10.9.0.1","destination_port":443},"allowed_by":[{"firewall":"ward","rule":null},{"firewall":"old","rule":null},{"firewall":"core","rule":null}]},{"forbidden_connection":"low","temporary":true,"after_installing":"core","example":{"protocol":"tcp","source":"10.50.0.1","source_port":49152,"destination":"10.9.0.1","destination_port":443},"allowed_by":[{"firewall":"ward","rule":null},{"firewall":"old","rule":null},{"firewall":"core","rule":null}]}]}
/batches/066488a8e86f985e35161c4d6074ea1d/firewalls/ward 200 {"edits":[{"op":"insert","rule":{"name":"no-guests","action":"deny","protocol":"tcp","source":"10.50.0.0/16","source_port":"any","destination":"10.9.0.0/24","destination_port":"any"}}],"hidden_before":[],"hidden_after":[],"changes":[{"effect":"closes","rule_before":null,"rule_after":"no-guests","traffic":{"protocol":"tcp","source":"10.50.0.0/16","source_port":"any","destination":"10.9.0.0/24","destination_port":"any"},"except":[],"example":{"protocol":"tcp","source":"10.50.0.1","source_port":49152,"destination":"10.9.0.1","destination_port":443}}],"next":null}
/batches/066488a8e89a90f5bf041f36d8efd8b8/checks 200 {"stale_firewalls":[],"required_connections":[{"name":"lab","route":["ward","old","core"],"passes":true}],"blocked":[],"leaks":[]}
