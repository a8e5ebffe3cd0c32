// Keeps the Memory between runs, as a JSON file in a folder of its own.
import io
import json
import ./memory { Memory }

pub type StateFolder { path: Path }
pub data Unusable { reason: Text }

pub fn StateFolder.new(path: Path) -> StateFolder { StateFolder { path } }

// Creates the folder, and keeps other runs out until the result is dropped.
pub fn StateFolder.lock(self) -> io.Lock {
  {
    io.make_folders(@path)
    io.lock("{@path}/", wait: 0s)
  } catch e {
    fail Unusable { reason: if e.reason is :busy { "another run is using it" } else { "{e}" } }
  }
}

pub fn StateFolder.load(self, origin: Str) -> Memory {
  claim never uses files except [files.read]

  // It's what the file holds, or else there's no file, and nothing is ours.
  claim if succeeds {
    (last io.read returned contents
        and json.decode_saved<Memory>(contents) returns decoded
        and decoded == result)
      or (io.read failed io.Error { reason: :missing, .. } and result == Memory { origin })
  }

  saved = io.read(@file()) catch e {
    if e.reason is :missing { return Memory { origin } }
    fail Unusable { reason: "{e}" }
  }

  loaded = json.decode_saved<Memory>(saved) catch e {
    fail Unusable { reason: "state.json is damaged: {e}" }
  }

  if loaded.origin != origin {
    fail Unusable { reason: "it belongs to the zone {loaded.origin}" }
  }

  loaded
}

pub fn StateFolder.save(self, latest: Memory) {
  claim if succeeds { io.save returned _ }
  claim before io.save(_, contents, _) { contents == json.encode(latest).bytes }

  io.save(@file(), json.encode(latest)) catch e { fail Unusable { reason: "{e}" } }
}

// Makes the state that `load` reads last through a power cut.
pub fn StateFolder.sync(self) {
  claim never uses files except [io.sync]

  io.sync(@path) catch e { fail Unusable { reason: "{e}" } }
}

fn StateFolder.file(self) -> Path { "{@path}/state.json" }
