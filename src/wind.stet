// What the lift may do in each strength of wind.
import ./layout { full_speed }

// Kilometers an hour.
pub type Wind = Int where 0 <= it <= 300

// In a gale the lift closes, but keeps moving slowly to bring its riders off.
pub table Weather | speed: Int | is_open: Bool {
  calm            | full_speed | true
  strong          | 3          | true
  gale            | 2          | false
  storm           | 0          | false
}

pub table weather(wind: Wind) -> Weather {
  0..=49  => :calm
  50..=69 => :strong
  70..=89 => :gale
  else    => :storm
}

// The speed that forecasts assume. A storm has to ease to a gale before the rope moves again.
pub fn Weather.forecast_speed(self) -> Int {
  if self is :storm { Weather.gale.speed } else { @speed }
}
