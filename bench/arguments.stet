// The numbers that a benchmark was given as arguments, or its usual ones if there are none.
pub fn numbers_or(usual: [Int]) -> List<Int> {
  named = Env.args().filter_map(arg => arg.to_int())
  if named.is_empty() { usual } else { named }
}
