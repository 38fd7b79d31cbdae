// Carries out a script's statements. Only those that depend on the register touch the disk, so
// drafting never holds up another run.
import json
import ./decision { Refused, Request, decide }
import ./display
import ./journal { Journal }
import ./office { Office }
import ./script { Script, Step }
import ./session { Session }
import ./transaction { Placeholder }

pub type Runner { office: Office, script: Script, session: Session }
  claim @session.is_entered_in(@office.register, [])

pub fn Runner.new(take office: Office) -> Runner {
  Runner { office, script: Script.new(), session: Session.new() }
}

// Runs the script's next line, and returns what to tell the clerk, or none if it has no statement.
// Whatever that says was saved is durable by then.
pub fn Runner.run(edit self, line: [u8]) -> Text? {
  match try @script.read(line) {
    :request(request) => @settle(request)
    :step(transaction, step) => @take_step(transaction, step)
  }
}

pub fn Runner.open_transactions(self) -> List<Text> { @session.open.keys().sorted() }

fn Runner.take_step(edit self, name: Str, step: Step) -> Text {
  match step {
    :begin => {
      @session.begin(name)
      "{name}: begun"
    }
    :draft(draft) => "{name}: drafted {display.placeholder(@session.draft(name, draft))}"
    :revise(number, draft) => {
      placeholder = Placeholder { transaction: name, number }
      @session.revise(placeholder, draft)
      "{name}: revised {display.placeholder(placeholder)}"
    }
    :savepoint(savepoint) => {
      @session.set_savepoint(name, savepoint)
      "{name}: set savepoint {savepoint}"
    }
    :roll_back_to(savepoint) => {
      @session.roll_back_to(name, savepoint)
      "{name}: rolled back to {savepoint}"
    }
    :roll_back => {
      @session.roll_back(name)
      "{name}: rolled back"
    }
  }
}

fn Runner.settle(edit self, request: Request) -> Text {
  // A statement is decided once, in this run's turn, and only the entry that it makes is saved.
  claim before decide(_, _, _, _) { Journal.take_turn returned _ and not decide called }
  claim before decide(asked, _, _, _) { asked == request }
  claim before Journal.append(_, _, record) {
    last decide returned decision and decision.entry is some(entry) and record == json.encode(entry)
  }

  // The clerk is told nothing, not even of a refusal, until that entry is durable.
  claim if succeeds or fails Refused(_) {
    last decide returned decision and (decision.entry is none or Journal.append returned _)
  }

  claim if fails Refused(refused) {
    last decide returned decision and decision.is_refusal and refused.reason == decision.answer
  }

  claim if succeeds {
    last decide returned decision and not decision.is_refusal and result == decision.answer
  }

  fingerprint = @script.fingerprint()
  var answer = "", is_refusal = false
  @office.change(register => {
    // Other runs have only added deeds.
    prove @session.is_entered_in(register, [])
    decision = decide(request, fingerprint, register, edit @session)

    // So the register will take the entry.
    prove if decision.entry is some(entry) { register.accepts(entry) }
    answer = take decision.answer
    is_refusal = decision.is_refusal
    decision.entry
  })

  if is_refusal { fail Refused { reason: answer } }
  answer
}
