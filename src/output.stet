// Builds a draw in a hidden folder, and gives it its real name only once it's complete, so that
// nobody hands out half of one.
import io
import markup

pub type Output { lock: io.Lock, unfinished: Path, pub readonly destination: Path }

// Fails if this seed's draw is already there, or another run is using the folder.
pub fn open(parent: Path, seed: u64) -> Output {
  io.make_folders(parent)
  lock = io.lock("{parent}/", 0s)
  destination: Path = "{parent}/draw-{seed}"
  if io.exists(destination) { fail io.error(destination, :exists) }

  // A run that was killed leaves this behind.
  unfinished: Path = "{parent}/.unfinished-draw"
  io.remove_tree(unfinished)
  io.make_folders(unfinished)
  Output { lock, unfinished, destination }
}

// Keeps an image on disk until it's known whose it is.
pub fn Output.hold_image(self, hash: Str, image: [u8]) {
  io.save("{@unfinished}/{hash}", image, durable: false)
}

pub fn Output.add_student(self, folder: Str, page: Html) {
  io.make_folders("{@unfinished}/{folder}", durable: false)
  io.save("{@unfinished}/{folder}/index.html", page.text(), durable: false)
}

pub fn Output.give_image(self, hash: Str, folder: Str, name: Str) {
  io.rename_new("{@unfinished}/{hash}", "{@unfinished}/{folder}/{name}", durable: false)
}

pub fn Output.add_history(self, history: Str) {
  io.save("{@unfinished}/history.json", history, durable: false)
}

pub fn Output.finish(self, report: Str) {
  // The draw gets its real name only once all of it is on the disk.
  claim before io.rename_new(from, _, _) { io.save returned _ and io.sync_tree(from) returned _ }
  claim before io.save(_, _, _) { io.sync_tree never called }
  claim if succeeds { io.rename_new(@unfinished, @destination, true) returned _ }

  io.save("{@unfinished}/report.txt", report, durable: false)
  io.sync_tree(@unfinished)
  io.rename_new(@unfinished, @destination)
}

pub fn Output.discard(self) {
  io.remove_tree(@unfinished) catch e { Log.line("couldn't tidy up: {e}") }
}
