// Every payment that's been made, and the cash that it leaves each workshop with.
import ./inventions { Invention }
import ./workshops { Workshop }

pub type Party = town | workshop(Workshop)

// A royalty or a licence is paid under one invention's patent, for the use of it in another. The
// two are the same in the town's royalty, which its makers pay on the patented device itself.
pub type Reason =
  | savings
  | trade
  | lectures
  | sales(Invention)
  | orders(device: Invention, customer: Invention)
  | royalty(patented: Invention, used_in: Invention)
  | licence(patented: Invention, used_in: Invention)
  | experiment(Invention)
  | premises
  | quarter(Invention)

// The device whose sales or orders this pays for.
pub fn Reason.device(self) -> Invention? {
  match self {
    :sales(device) | :orders(device, _) => device
    else => none
  }
}

pub data Payment { year: Int, payer: Party, payee: Party, pounds: Int, reason: Reason }

pub fn Payment.gain_for(self, workshop: Workshop) -> Int {
  received = if @payee == :workshop(workshop) { @pounds } else { 0 }
  paid = if @payer == :workshop(workshop) { @pounds } else { 0 }
  received - paid
}

// It's part of an experiment's price.
pub spec fn is_bill(payment: Payment) -> Bool { payment.reason is :experiment(_) | :licence(_, _) }

pub spec fn made_for(reason: Reason, payments: [Payment]) -> [Payment] {
  payments.filter(payment => payment.reason == reason)
}

// Adding payments for one reason leaves those for every other as they were.
pub proof fn adding(before: [Payment], added: [Payment], reason: Reason) {
  require every payment in added { payment.reason == reason }
  claim made_for(reason, before + added) == made_for(reason, before) + added
  claim every other: Reason {
    if other != reason { made_for(other, before + added) == made_for(other, before) }
  }
}

pub type Books { pub readonly payments: List<Payment>, balances: List<Int> }
  claim @balances.size == Workshop.all.size
  // Nobody is ever in debt, and nobody has a pound that the payments don't account for.
  claim every workshop: Workshop { @balances[Int(workshop)] >= 0 }
  claim every workshop: Workshop {
    @balances[Int(workshop)] == @payments.sum(payment => payment.gain_for(workshop))
  }

pub fn Books.new() -> Books {
  Books { payments: [], balances: List.filled(Workshop.all.size, 0) }
}

pub fn Books.cash(self, workshop: Workshop) -> Int { @balances[Int(workshop)] }

// The caller has to see that the payer has the money.
pub fn Books.pay(edit self, payment: Payment) {
  require payment.pounds >= 0
  require if payment.payer is :workshop(payer) { @cash(payer) >= payment.pounds } else { true }
  claim @payments == old @payments + [payment]

  if payment.payer is :workshop(payer) { @balances[Int(payer)] -= payment.pounds }
  if payment.payee is :workshop(payee) { @balances[Int(payee)] += payment.pounds }
  @payments.push(payment)
}

pub fn Books.pay_all(edit self, payments: [Payment]) {
  claim @payments == old @payments + payments
  claim every workshop: Workshop {
    if payments.all(it => it.payer != :workshop(workshop)) {
      @cash(workshop) >= old @cash(workshop)
    }
  }

  for at, payment in payments {
    invariant @payments == old @payments + payments[..at]
    invariant every workshop: Workshop {
      if payments.all(it => it.payer != :workshop(workshop)) {
        @cash(workshop) >= old @cash(workshop)
      }
    }

    @pay(payment)
  }
}

// The payments that have been added to the books.
pub spec fn entered_since(before: Books, after: Books) -> [Payment] {
  after.payments[min(before.payments.size, after.payments.size)..]
}

pub spec fn adds_only_bills(before: Books, after: Books) -> Bool {
  entered = entered_since(before, after)
  after.payments == before.payments + entered and entered.all(is_bill)
}

test "a payment between workshops moves cash from one to the other" {
  var books = Books()
  books.pay(Payment {
    year: 1821,
    payer: :town,
    payee: :workshop(:you),
    pounds: 50,
    reason: :savings,
  })

  books.pay(Payment {
    year: 1821,
    payer: :workshop(:you),
    payee: :workshop(:voss),
    pounds: 20,
    reason: :quarter(:cell),
  })

  expect Workshop.all.map(workshop => books.cash(workshop)) == [30, 0, 0, 0, 20, 0]
}
