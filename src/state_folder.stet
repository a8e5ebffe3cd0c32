// Keeps the Memory between runs, as a JSON file in a folder of its own.
import io
import json
import ./memory { Memory }

pub type StateFolder { path: Path }
pub data Unusable { reason: Text }

// The folder is missing, or has no state in it.
pub data NeverSaved {}

pub fn StateFolder.new(path: Path) -> StateFolder { StateFolder { path } }

// Creates the folder, and keeps other runs out until the result is dropped.
pub fn StateFolder.lock(self) -> io.Lock {
  {
    io.make_folders(@path)
    @try_lock()
  } catch e {
    fail cannot_lock(e)
  }
}

// The same for a folder that has to be there already.
pub fn StateFolder.lock_existing(self) -> io.Lock {
  @try_lock() catch e {
    if e.reason is :missing | :not_folder { fail NeverSaved {} }
    fail cannot_lock(e)
  }
}

fn StateFolder.try_lock(self) -> io.Lock { io.lock("{@path}/", wait: 0s) }

fn cannot_lock(problem: io.Error) -> Unusable {
  Unusable { reason: if problem.reason is :busy { "another run is using it" } else { "{problem}" } }
}

pub fn StateFolder.load(self, origin: Str) -> Memory {
  claim never uses files except [files.read]

  // It's what the file holds, or else there's no file, and nothing is ours.
  claim if succeeds {
    (last io.read returned contents
        and json.decode_saved<Memory>(contents) returns decoded
        and decoded == result)
      or (io.read failed io.Error { reason: :missing, .. } and result == Memory { origin })
  }

  @load_saved(origin) catch NeverSaved(_) { Memory { origin } }
}

pub fn StateFolder.load_saved(self, origin: Str) -> Memory {
  claim never uses files except [files.read]
  claim if succeeds {
    last io.read returned contents
      and json.decode_saved<Memory>(contents) returns decoded
      and decoded == result
  }

  claim (fails NeverSaved) == (io.read failed io.Error { reason: :missing, .. })

  saved = io.read(@file()) catch e {
    if e.reason is :missing { fail NeverSaved {} }
    fail Unusable { reason: "{e}" }
  }

  loaded = json.decode_saved<Memory>(saved) catch e {
    fail Unusable { reason: "state.json is damaged: {e}" }
  }

  if loaded.origin != origin {
    fail Unusable { reason: "it belongs to the zone {loaded.origin}" }
  }

  loaded
}

pub fn StateFolder.save(self, latest: Memory) {
  claim if succeeds { io.save returned _ }
  claim before io.save(_, contents, _) { contents == json.encode(latest).bytes }

  io.save(@file(), json.encode(latest)) catch e { fail Unusable { reason: "{e}" } }
}

// Makes the state that `load` reads last through a power cut.
pub fn StateFolder.sync(self) {
  claim never uses files except [io.sync]

  io.sync(@path) catch e { fail Unusable { reason: "{e}" } }
}

fn StateFolder.file(self) -> Path { "{@path}/state.json" }
