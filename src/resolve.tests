fn look(path: Str) -> Found {
  match path {
    "/closed" | "/t" | "/t/lib" | "/t/lib/v2" => :folder
    "/t/lib/v2/x" | "/t/notes" => :file
    "/t/current" => :link("lib/v2")
    "/t/latest" => :link("current")
    "/t/loop" => :link("loop/x")
    "/alias" => :link("/t")
    else => :nothing
  }
}

fn from_top(path: Str, last: LastLink) -> Destination {
  resolve("/t", path, last, look, real => real != "/closed")
}

test from_top {
  ".//lib/./v2/", :keep_link      => :reached("/t/lib/v2")
  "latest/x", :keep_link          => :reached("/t/lib/v2/x")
  "latest", :keep_link            => :reached("/t/latest")
  "latest", :follow               => :reached("/t/lib/v2")
  "latest/", :keep_link           => :reached("/t/lib/v2")
  "current/..", :keep_link        => :reached("/t/lib")
  "current/../notes", :keep_link  => :stuck_at("/t/lib/notes")
  "../../../alias/notes", :follow => :reached("/t/notes")
  "/", :follow                    => :reached("")
  "notes/", :follow               => :stuck_at("/t/notes")
  "notes/../lib", :follow         => :stuck_at("/t/notes")
  "gone/../lib", :follow          => :stuck_at("/t/gone")
  "/closed/../t", :follow         => :stuck_at("/closed")
  "loop", :follow                 => :stuck_at("/t/loop")
}

test "forty links are followed, and no more" {
  expect from_top("/alias/..".repeat(40), :follow) == :reached("")
  expect from_top("/alias/..".repeat(41), :follow) == :stuck_at("/alias")
}
