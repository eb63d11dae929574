// One attempt to swim a heat, and the rules that need no other run.
import server/store
import ./fields { Setup }

pub table Phase | word: Str | is_active: Bool {
  armed         | "ARMED"   | true
  running       | "RUNNING" | true
  stopped       | "STOPPED" | false
  final         | "FINAL"   | false
  void          | "VOID"    | false
}

pub type Run { pub readonly setup: Setup, pub readonly phase: Phase = :armed }

pub Run is store.Row

pub fn Run.new(setup: Setup) -> Run { Run { setup } }
