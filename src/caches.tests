import ./samples

fn at(seconds: Int) -> Moment { Moment.from_seconds(seconds) }

fn pointing_at(target: Str, ttl: records.Ttl) -> Answer { Answer { ttl, values: [target] } }

test "an alias is cached for exactly its TTL" {
  var caches = Caches {}
  caches.remember("www", pointing_at("old", 300), at(1000))
  caches.expire(at(1300) - 1ms)
  expect caches.to_target("old") == [CachedAlias { alias: "www", target: "old", until: at(1300) }]
  expect caches.from_alias("www") == caches.to_target("old")

  caches.expire(at(1300))
  expect caches == Caches {}
}

test "a shorter TTL doesn't cut short an answer that's already cached" {
  var caches = Caches {}
  caches.remember("www", pointing_at("old", 3600), at(0))
  caches.remember("www", pointing_at("old", 60), at(10))
  expect caches.to_target("old").map(cached => cached.until) == [at(3600)]
}

test "an alias that moves twice is cached with both of its old targets" {
  var caches = Caches {}
  caches.remember("www", pointing_at("first", 60), at(0))
  caches.remember("www", pointing_at("second", 60), at(10))
  expect caches.from_alias("www").map(cached => cached.target) == ["first", "second"]
}

test "a TTL of 0 isn't cached" {
  var caches = Caches {}
  caches.remember("www", pointing_at("old", 0), at(0))
  expect caches == Caches {}
}

test "a new name is cached with the alias of each wildcard above it, but not with its own" {
  var zone = samples.zone("* 60 CNAME web"), caches = Caches {}
  step = samples.step(zone, "*.eu.z", "*.eu 300 CNAME cdn.net.")
  zone.apply(step)
  caches.note(zone, step, at(0))
  expect caches.from_alias("*.eu.z")
    == [CachedAlias { alias: "*.eu.z", target: "web.z", until: at(60) }]
}
