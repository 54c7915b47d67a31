import ../../src/overview { Duty }

pub table describe(duty: Duty) -> Str {
  :guess => "Your guess is needed"
  :rule  => "Your ruling is needed"
}
