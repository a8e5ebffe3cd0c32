import ./model/timelines { run_between }

const star = "* 5 AAAA ::1"
const shop = `shop 5 AAAA ::2; _d.shop 5 TXT "x"`

// The names that the steps change, each with its time if it had to wait.
fn turns(was: Str, listed: Str, theirs: Str = "") -> Text {
  run_between(was, listed, theirs)
    .map(taken => {
      name = taken.step.name.trim_suffix(".z")
      if taken.second > 0 { "{name} at {taken.second}" } else { "{name}" }
    })
    .join(", ")
}

test "each kind of side name is created after a name that moves, and deleted before it" {
  side = each(`TXT "x"`, "MX 0 .", "SRV 0 0 0 .", "CNAME cdn.net.")
  own = each("AAAA ::2", "CNAME cdn.net.")
  catch_all = each(star, "* 5 CNAME cdn.net.")
  both = "{catch_all}; shop 5 {own}; _a.shop 5 {side}; z._z.shop 5 {side}"
  created = turns(catch_all, both)
  expect created == "shop, _a.shop, z._z.shop"
  expect turns(both, catch_all) == "_a.shop, z._z.shop, shop"
}

test "so is one that's above or beside it, since that hides the whole branch" {
  both = "{star}; shop.eu 5 AAAA ::2; {each("eu", "_d.eu")} 5 MX 0 ."
  expect turns(star, both).starts_with("shop.eu, ") and turns(both, star).ends_with(", shop.eu")
}

test "a side name waits for as long as the name above it does" {
  expect turns("{star}; www 60 CNAME eu.shop", "{star}; {shop}") == "www, shop at 60, _d.shop at 60"

  // The alias waits for its target, which would hide eu.apps.
  aliased = `shop 5 CNAME db.apps; db.apps 5 AAAA ::2; _d.shop 5 TXT "x"`
  expect turns("{star}; www 60 CNAME eu.apps", "{star}; {aliased}")
    == "www, db.apps at 60, shop at 60, _d.shop at 60"
}

test "a wildcard is deleted after the names that move off it, and created before those that move back" {
  was = "{star}; *.apps 5 AAAA ::1; www 60 CNAME eu.apps"
  listed = "*.apps 5 AAAA ::1; shop 5 CNAME db.eu.apps; db.eu.apps 5 AAAA ::2"
  expect turns(was, listed) == "www, db.eu.apps at 60, shop at 60, * at 60"
  expect turns("shop 5 AAAA ::2; web 60 CNAME gone", "* 5 CNAME web; web 5 AAAA ::1")
    == "web, * at 60, shop at 60"
}

test "a name that isn't moving off a wildcard's address keeps its turn" {
  was = each("", `* 5 TXT "x"`, "*.eu 5 AAAA ::1", "{star}; www.shop 5 AAAA ::3")
  expect turns(was, "{was}; {shop}") == "_d.shop, shop"

  keyed = `_s 60 CNAME t.shop; t.shop 5 TXT "x"; shop 5 AAAA ::2`
  expect turns("{was}; {keyed}", was) == "_s, shop, t.shop at 60"
}

test "a lower name with an address keeps its turn, and once it hides the name, so do side names" {
  both = "{star}; shop 5 AAAA ::2; www.shop 5 AAAA ::3"
  expect turns(star, both) == "shop, www.shop" and turns(both, star) == "shop, www.shop"

  aliased = `shop 5 CNAME db.apps; db.apps 5 AAAA ::2; www.shop 5 AAAA ::3; _d.shop 5 TXT "x"`
  expect turns("{star}; www 60 CNAME eu.apps", "{star}; {aliased}")
    == "www.shop, _d.shop, www, db.apps at 60, shop at 60"
}

test "an alias's target comes first and goes last even if it's a side name, and no other name does" {
  blog = `blog 60 CNAME _lb.blog; _lb.blog 5 CNAME cdn.net.; _d.blog 5 TXT "x"`
  all = "{star}; {blog}; shop 5 CNAME blog; _d.shop 5 MX 0 ."
  expect turns(star, all) == "_lb.blog, blog, _d.blog, shop, _d.shop"
  expect turns(all, star) == "_d.blog, _d.shop, shop, blog at 5, _lb.blog at 65"
}

test "if two names each point at the other's side name, just one of them is hidden" {
  sides = "_x.a 5 CNAME cdn.net.; _x.b 5 CNAME cdn.net."
  expect turns(star, "{star}; a 5 CNAME _x.b; b 5 CNAME _x.a; {sides}") == "_x.b, a, _x.a, b"
}

test "a side name comes first if someone's alias would lose it otherwise" {
  expect turns(star, "{star}; shop 5 AAAA ::2; _x.shop 5 CNAME cdn.net.", "w 5 CNAME _x.shop")
    == "_x.shop, shop"
}

test "an order that would leave the file unfinished is given up, and the others are kept" {
  // If * waited for shop, it would answer for their broken alias once db.us had gone, and be stuck.
  was = "{star}; db.us 5 MX 0 .; *.apps 5 AAAA ::1; www 60 CNAME eu.apps"
  listed = "*.apps 5 AAAA ::1; shop 5 CNAME db.eu.apps; db.eu.apps 5 AAAA ::2"
  expect turns(was, "{listed}; b.apps 5 AAAA ::2; _d.b.apps 5 MX 0 .", "w 5 CNAME us")
    == "b.apps, _d.b.apps, *, db.us, www, db.eu.apps at 60, shop at 60"
}
