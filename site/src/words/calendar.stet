// What's going on in Lagos on each day, which explains that day's fares and notes.
import ../rules/days { Day }

pub table headline(day: Day) -> Str {
  :first_day     => "One day down. From tomorrow, the driver keeps his advice to himself."
  :settling_in   => "The regulars are starting to know your face."
  :market        => "Market day. The traders have small notes, for once."
  :downpour      => "Rain since dawn, so every fare is up by ₦100."
  :payday        => "Payday. Nearly everyone has come straight from the cash machine."
  :party         => "Party day. There are small notes about, meant for the dance floor."
  :bank_queues   => "A new week, and the banks are rationing cash."
  :fuel_scarcity => "No petrol anywhere. Every fare is up by ₦100."
  :network_down  => "The network is down, and nobody can transfer a kobo."
  :flood         => "Ikorodu Road is a river. Every fare is up by ₦100."
  :empty_banks   => "The banks are empty. The owner has no change for you at all."
  :last_run      => "Your last run. Whatever you owe people, today is the day."
}
