// What the control unit stores: its calibration, the earlier ones that an undo can bring back, and
// its fault codes.
import ./calibration { Calibration, Parameter }
import ./draft { Draft }

// The claims write out 16 on purpose, and 15 for the changes that stay beside a new one, so that a
// mistake here fails a proof.
const max_undoable = 16

// The calibration as it stands at one moment, and how many changes led to it.
pub data Snapshot { revision: Size, calibration: Calibration }

pub type Memory {
  pub readonly revision: Size = 0,
  pub readonly calibration: Calibration,
  // What stood just before each change that can still be undone, oldest first.
  pub readonly past: List<Calibration> = [],
  pub readonly faults: List<Text>,
}
  claim @past.size <= 16

// The unit comes with a few stored faults, so that testers have something to clear.
pub fn Memory.new() -> Memory {
  claim every parameter: Parameter { result.value(parameter) == parameter.factory }
  claim result.revision == 0 and result.past.is_empty()

  Memory { calibration: Calibration.factory(), faults: ["P0117", "P0171", "P0301"] }
}

pub fn Memory.value(self, parameter: Parameter) -> Int {
  claim parameter.low <= result <= parameter.high

  @calibration.value(parameter)
}

pub fn Memory.snapshot(self) -> Snapshot {
  claim result.revision == @revision and result.calibration == @calibration

  Snapshot { revision: @revision, calibration: @calibration }
}

// A command that alters what's stored. SPEC.md calls these the write commands.
pub type Update = write(Parameter, Int) | apply(revision: Int) | undo(revision: Int) | clear_faults

pub type UpdateAnswer =
  | written(Parameter, Snapshot)
  | applied(Snapshot)
  | undone(Snapshot)
  | faults_cleared
  | out_of_range(Parameter)
  | conflict(revision: Size)
  | no_draft
  | partial_draft
  | nothing_to_undo

// Whether `after` is one revision on from `before`, and remembers it for an undo.
spec fn is_undoable_change(before: Memory, after: Memory) -> Bool {
  after.revision == before.revision + 1
    and after.past == before.past.last_items(15) + [before.calibration]
    and after.faults == before.faults
}

// Whether `update`, in an unlocked session that has `draft`, should take `before` to `after` and
// get `answer`. What's accepted changes just what it names, and what's refused changes nothing.
pub spec fn is_carried_out(
  update: Update,
  draft: Draft,
  before: Memory,
  after: Memory,
  answer: UpdateAnswer,
) -> Bool {
  match update {
    :write(parameter, value) if parameter.low <= value <= parameter.high => {
      has_values = every other: Parameter {
        after.value(other) == if other == parameter { value } else { before.value(other) }
      }

      answer == :written(parameter, after.snapshot())
        and has_values
        and is_undoable_change(before, after)
    }
    :write(parameter, _) => answer == :out_of_range(parameter) and identical(after, before)
    :apply(revision) | :undo(revision) if revision != before.revision =>
      answer == :conflict(before.revision) and identical(after, before)
    :apply(_) if not draft.has_values() => answer is :no_draft and identical(after, before)
    :apply(_) if draft.has_slip => answer is :partial_draft and identical(after, before)
    :apply(_) => {
      has_values = every parameter: Parameter {
        after.value(parameter) == (draft.value(parameter) else before.value(parameter))
      }

      answer == :applied(after.snapshot()) and has_values and is_undoable_change(before, after)
    }
    :undo(_) if before.past.is_empty() => answer is :nothing_to_undo and identical(after, before)
    :undo(_) => answer == :undone(after.snapshot())
      and after.revision == before.revision + 1
      and after.past + [after.calibration] == before.past
      and after.faults == before.faults
    :clear_faults => answer is :faults_cleared and identical(after, Memory { ..before, faults: [] })
  }
}

pub fn Memory.carry_out(edit self, update: Update, edit draft: Draft) -> UpdateAnswer {
  claim is_carried_out(update, old draft, old self, self, result)

  match update {
    :write(parameter, value) => {
      if not parameter.allows(value) { return :out_of_range(parameter) }
      @begin_undoable_change()
      @calibration.set(parameter, value)
      :written(parameter, @snapshot())
    }
    :apply(revision) | :undo(revision) if revision != @revision => :conflict(@revision)
    :apply(_) => match draft.submit() {
      :no_values => :no_draft
      :warned => :partial_draft
      :ready(staged) => {
        @begin_undoable_change()
        staged.store_in(edit @calibration)
        :applied(@snapshot())
      }
    }
    :undo(_) => {
      @calibration = @past.pop() else return :nothing_to_undo
      @revision += 1
      :undone(@snapshot())
    }
    :clear_faults => {
      @faults.clear()
      :faults_cleared
    }
  }
}

fn Memory.begin_undoable_change(edit self) {
  if @past.size == max_undoable { _ = @past.remove(0) }
  @past.push(@calibration)
  @revision += 1
}

// An undo at the present revision cancels the `write` or `apply` before it, whatever that was. It
// also leaves the earlier changes to be undone in their turn, unless the oldest was pushed out.
pub fn undo_cancels_a_change(
  take memory: Memory,
  update: Update,
  edit draft: Draft,
  edit later_draft: Draft,
) -> Bool {
  claim result

  before = copy memory
  if memory.carry_out(update, edit draft) is not :written(_, _) | :applied(_) { return true }
  answer = memory.carry_out(:undo(memory.revision), edit later_draft)
  answer is :undone(_)
    and memory.calibration == before.calibration
    and memory.past == before.past.last_items(15)
    and memory.faults == before.faults
}
