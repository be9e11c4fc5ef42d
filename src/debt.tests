import bytes
import ./dates { march }
import ./steps { debt_after }

test "a debt that an earlier release saved gets the payroll lines that it had then" {
  debt = debt_after([(1, :accept), (1, :assign(march(10))), (4, :cancel("Derby"))])
  saved = DebtV1 { cancellations: debt.cancellations, stage: debt.stage, history: debt.history }
  var cell = List<u8>()
  bytes.write_row(saved, edit cell)
  expect bytes.read_row<Debt>(cell) == debt
  expect debt.pay_lines.map(it => (it.day.day, it.made_on.day, it.hours.units))
    == [(3, 1, 800), (10, 4, 450)]
}
