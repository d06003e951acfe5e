import ./samples { march_on_basic, report_of, table_text }
import ./tariff { Tariff }

test "add-ons that end after 9999 are still used in the order that they end" {
  days = each(3_000_000, 100_000_000, Int.max_value() - 2)
  tariff = Tariff.load(
    file => table_text(file) + match file {
      :addons => "longer,1,{days + 2}\nshorter,1,{days}"
      :allowances => "longer,abroad,call,1h,france,,\nshorter,abroad,call,1h,france,,"
      else => ""
    }
  )

  records = march_on_basic("""
    addon,2026-03-02 09:00,a1,longer,1
    addon,2026-03-03 09:00,a2,shorter,1
    call,2026-03-04 09:00,c1,+331,60,0
    """)

  text = report_of(records, tariff)
  expect text.contains("1 min free from shorter abroad (a2), leaving 59 min\n")
  expect text.contains("(a1): 60 min, from 2026-03-02 09:00:00 until after 9999\n")
  expect text.count("    covers usage from then until after 9999\n") == 2
}
