// The three senses in which the claims take the household to be home, from the narrowest to the
// widest. They're kept apart from `Vacation.phase`, which they check. All three hold for a day
// after any draw, and then they differ:
//
//     With no draw for a day, and       is_seen_home   is_presumed_home   is_home_or_due_back
//     no vacation                       no             yes                yes
//     a vacation's last six hours       no             no                 yes
//     more of a vacation to go          no             no                 no
import ./tank { steps_per_day }
import ./vacation { Vacation }

pub fn is_seen_home(vacation: Vacation) -> Bool { vacation.quiet_steps < steps_per_day }

pub fn is_presumed_home(vacation: Vacation) -> Bool {
  is_seen_home(vacation) or vacation.steps_left == 0
}

pub spec fn is_home_or_due_back(vacation: Vacation) -> Bool {
  vacation.quiet_steps * 10 < 86_400 or vacation.steps_left * 10 <= 6 * 3_600
}
