// A machine's folder. Machines lock their log to start a panel, so while a Machine holds that lock,
// what was read from the log stays true.
import file_details
import io
import ./design { Digest, digest_of }
import ./disk_file { Cache, read_if_present }
import ./factory { Panel }
import ./follower { Follower, PanelEntries }
import ./history { History }
import ./ledger { known_positions }
import ./newest { Newest, newest_line, parse_newest }
import ./panel_log { Begun, Doubt, Garment, Position, Reading }
import ./tally { Tally }
import ./ticket { Ticket, Wording, parse_ticket }
import ./trouble { Outdated }

// A machine only needs the lock for a moment, and the style's other machines wait meanwhile.
const lock_wait = 250ms

// What's remembered about a machine between visits.
pub type Station { style: Text, panel: Panel, folder: Path, log: Follower, program: Cache<Digest> }

pub type Machine {
  pub readonly style: Text,
  pub readonly folder: Path,
  locked_log: LockedLog?,
  pub readonly panel: Panel,
  pub readonly reading: Reading,
  pub readonly begun: Begun,
  pub readonly tally: Tally,
  pub readonly history: History,
  pub readonly panel_entries: PanelEntries,
  pub readonly program: Digest? = none,
  pub readonly ticket: TicketFile = :missing,
  pub readonly newest: Newest = :unreadable,
}

pub type TicketFile = missing | present(Text) | unreadable(io.Error)

// The lock lasts for as long as `file` is kept.
type LockedLog { file: io.File, stat: io.Stat }

pub fn Station.new(style: Str, panel: Panel, folder: Path) -> Station {
  Station { style, panel, folder, log: Follower.new(style), program: Cache.new() }
}

// Locks the machine's log and reads its folder. If any of that fails, its position is unknown. The
// ticket is read even without the log, since the machine can still knit by it. `newest` is read
// even without the others, since it can still give away an old ledger.
pub fn Station.visit(edit self) -> Machine {
  claim if result.reading is :known(_) {
    read_if_present never failed
      and disk_file.summary never failed
      and result.newest is not :unreadable
  }

  var machine = @visit_log()
  {
    machine.read_ticket()
    machine.program = disk_file.summary(edit @program, "{@folder}/program", digest_of)
  } catch e {
    machine.add_doubt(:unavailable(e.unquoted()))
  }

  {
    machine.newest = machine.read_newest()
  } catch e {
    machine.add_doubt(:unavailable(e.unquoted()))
  }

  if machine.newest is :unreadable { machine.add_doubt(:unreadable_newest) }
  machine
}

// If the log can't be read now, what was begun and tallied at earlier visits still holds.
fn Station.visit_log(edit self) -> Machine {
  (locked_log, reading) = (some(@lock_and_read_log()), @log.reading()) catch e {
    (none, Reading.unknown(:unavailable(e.unquoted())))
  }

  was_read = locked_log is not none
  Machine {
    style: @style,
    folder: @folder,
    locked_log,
    panel: @panel,
    reading,
    begun: @log.begun(),
    tally: @log.tally,
    history: if was_read { @log.history() } else { History {} },
    panel_entries: if was_read { @log.panel_entries() } else { :uncertain },
  }
}

fn Station.lock_and_read_log(edit self) -> LockedLog {
  claim before Follower.catch_up(_, _) { io.File.lock returned _ }

  file = file_details.open_regular_file("{@folder}/log")
  file.lock(lock_wait, shared: true)
  stat = @log.catch_up(file)
  LockedLog { file, stat }
}

// The machine is new to its panel, so what its logs have said so far is of some other work.
pub fn Station.disown_log(edit self, edit machine: Machine) {
  claim if old machine.panel_entries is :present { machine.reading == :unknown(:inherited_log) }
  claim every garment: Garment {
    every existed: Bool {
      @log.tally.leaves(garment, existed) == existed
        and machine.tally.leaves(garment, existed) == existed
    }
  }

  @log.forget_panels()
  machine.tally = @log.tally
  if machine.panel_entries is :present { machine.reading = :unknown(:inherited_log) }
}

// The first doubt is the one that's reported.
fn Machine.add_doubt(edit self, take doubt: Doubt) {
  if @reading is :known(_) { @reading = :unknown(doubt) }
}

// Returns none if any is unknown.
pub fn positions_of(machines: [Machine]) -> List<Position>? {
  known_positions(machines.map(machine => machine.reading))
}

fn Machine.log_path(self) -> Path { "{@folder}/log" }
fn Machine.ticket_path(self) -> Path { "{@folder}/ticket" }
fn Machine.newest_path(self) -> Path { "{@folder}/newest" }

pub fn Machine.read_program(self) -> List<u8>? { read_if_present("{@folder}/program") }

fn Machine.read_ticket(edit self) {
  source = read_if_present(@ticket_path()) catch e {
    @ticket = :unreadable(e)
    fail e
  }

  @ticket = if source is some(text) { :present(text.utf8_lossy()) } else { :missing }
}

fn Machine.read_newest(self) -> Newest {
  source = read_if_present(@newest_path()) else return :unrecorded
  parse_newest(source, @style)
}

// Brings `newest` up to date. One that's unreadable is left, since it may name a later revision.
pub fn Machine.record_newest(edit self, number: Size) {
  claim before io.save(path, written, durable) {
    path == (old self).newest_path() and written == newest_line(old @style, number) and durable
  }

  // It only counts as up to date if it was found so, or has just been saved.
  claim @newest == old @newest or (@newest == :revision(number) and io.save returned _)

  if @newest is :unreadable or @newest == :revision(number) { return }

  // The folder may be a mount that's away, or that has come back since the visit.
  if not io.exists(@folder) or @read_newest() != @newest { return }
  io.save(@newest_path(), newest_line(@style, number))
  @newest = :revision(number)
}

pub fn Machine.has_ticket(self, ticket: Ticket) -> Bool {
  claim if result {
    @ticket is :present(text) and ticket.is_said_by(text, @style)
  }

  @ticket is :present(text) and text == ticket.line(@style)
}

// Returns none if it has no ticket that could be read.
pub fn Machine.ticket_wording(self) -> Wording? {
  if @ticket is :present(text) { parse_ticket(text, @style) } else { none }
}

pub spec fn Machine.has_foreign_ticket(self) -> Bool { @ticket_wording() is some(:other_style(_)) }

pub fn Machine.issue_ticket(edit self, ticket: Ticket) {
  claim before io.save(_, _, _) { io.sync((old self).folder) returned _ }
  claim before io.save(path, written, _) {
    path == (old self).ticket_path() and ticket.is_said_by(written, old @style)
  }

  claim if succeeds { io.save returned _ }

  text = ticket.line(@style)
  io.sync(@folder)  // A run that died may have replaced the program or `newest` without syncing.
  io.save(@ticket_path(), text)
  @ticket = :present(text)
}

// The machine starts no panel until it has a ticket again.
pub fn Machine.withdraw_ticket(edit self) {
  claim if succeeds { io.remove(@ticket_path(), _) returned _ }
  claim after io.remove(_, _) returned _ { fails or io.sync(@folder) returned _ }

  @ticket = :missing
  io.remove(@ticket_path(), durable: false)
  io.sync(@folder)  // A run that died may have removed it without syncing.
}

pub spec fn is_withdrawn(machine: Machine) -> Bool {
  any Machine.withdraw_ticket(holder) returned _ { holder.folder == machine.folder }
}

// A ticket that can't be read may be another style's too, so that's a failure, unless it's no file.
pub fn Machine.withdraw_foreign_ticket(edit self) {
  // The folder still shows that its program is another style's, so no later round can adopt it.
  claim before Machine.withdraw_ticket(_) {
    io.exists((old self).newest_path()) returned true or io.save returned _
  }

  claim before io.save(path, _, durable) {
    path == (old self).newest_path() and io.exists(path) returned false and durable
  }

  if @ticket is :unreadable(e) and e.reason is not :is_folder | :not_folder | :not_file { fail e }
  some(:other_style(heading)) = @ticket_wording() else return
  if not io.exists(@newest_path()) {
    io.save(@newest_path(), heading)
    @newest = :other_style
  }

  io.sync(@folder)  // A run that died may have saved that without syncing.
  @withdraw_ticket()
}

fn Machine.staged_path(self, revision: Size) -> Path { "{@folder}/staged/revision-{revision}" }

pub fn Machine.stage(self, revision: Size, source: [u8]) {
  claim before io.save(path, written, _) { path == @staged_path(revision) and written == source }

  io.make_folders("{@folder}/staged")
  io.save(@staged_path(revision), source)
}

pub fn Machine.has_staged(self, revision: Size, digest: Digest) -> Bool {
  claim if succeeds and result {
    last read_if_present(@staged_path(revision)) returned some(source)
      and digest_of(source) == digest
  }

  read_if_present(@staged_path(revision)) is some(source) and digest_of(source) == digest
}

// Removes what was staged for this revision and earlier ones, such as one that was overtaken.
pub fn Machine.clear_staged(self, up_to: Size) {
  names = io.list_names("{@folder}/staged") catch io.Error { reason: :missing, .. } { return }
  for name in names {
    number = name.strip_prefix("revision-") else continue
    if number.to_int() is some(revision) and revision <= up_to {
      io.remove("{@folder}/staged/{name}", durable: false)
    }
  }
}

// The lock doesn't stop a machine that ignores it, so this is asked just before each step that
// relies on its position.
pub fn Machine.confirm_position(self) {
  claim if succeeds {
    @locked_log is some(log)
      and any io.stat(looked_at) returned now { looked_at == @log_path() and now == log.stat }
  }

  is_unchanged = @locked_log is some(log) and io.stat(@log_path()) == log.stat
  if not is_unchanged { fail Outdated {} }
}

pub spec fn is_confirmed(machine: Machine) -> Bool {
  any Machine.confirm_position(checked) returned _ { checked.folder == machine.folder }
}

// Moves a staged program into place. The old ticket goes first, so that a crash can't leave it
// beside the new program.
pub fn Machine.replace_program(edit self, revision: Size, digest: Digest) {
  proved require @reading is :known(position) and not position.is_knitting
  claim before io.rename(_, _, _) {
    Machine.withdraw_ticket returned _ and Machine.confirm_position returned _
  }

  claim before Machine.confirm_position(_) { Machine.withdraw_ticket returned _ }

  // What's moved is the file that was staged for this revision.
  claim before io.rename(source, _, _) { source == (old self).staged_path(revision) }
  claim if succeeds { io.rename returned _ }

  @withdraw_ticket()
  @confirm_position()
  io.rename(@staged_path(revision), "{@folder}/program")
  @program = digest
}
