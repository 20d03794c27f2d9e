// What the tests of several modules share.
import ./journey { Journey }
import ./progress { Progress }
import ./villages

// A sitting that begins in that village, with no games or scores.
pub fn new_journey(number: villages.Number) -> Journey { Journey.resumed(Progress(number)) }
