// Records the terms that the employer and the employee come to.
part of recovery

pub type AgreementError =
  | ends_before_start(from: Date, until: Date)
  | too_late(from: Date, last_pay: Date)

pub AgreementError is Shown {
  fn text(self) -> Text {
    match self {
      :ends_before_start(from, until) => "the agreement from {from} can't end on {until}"
      :too_late(from, last_pay) =>
        "the agreement from {from} has to start after the recorded pay of {last_pay}"
    }
  }
}

// Limits the deductions on the days that the agreement covers, in place of any earlier agreement.
pub fn Recovery.agree(edit self, agreement: Agreement) fails AgreementError {
  claim fails
    == ((agreement.until is some(until) and until < agreement.from)
      or any done in @history { agreement.from <= done.on })
  claim if fails { self == old self }
  claim if succeeds { @agreed.given == old @agreed.given + [agreement] }
  claim self == Recovery { ..old self, agreed: @agreed }

  // No agreement reaches back to a deduction that has been made.
  claim every done in @history {
    @installment_for(done.on) == (old self).installment_for(done.on)
  }

  if agreement.until is some(until) and until < agreement.from {
    fail AgreementError.ends_before_start(agreement.from, until)
  }

  if @history.last() is some(last) and agreement.from <= last.on {
    fail AgreementError.too_late(agreement.from, last.on)
  }

  @agreed.add(agreement)
}
