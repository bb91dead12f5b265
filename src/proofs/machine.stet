// Why the batch decoder can put a run together from pieces.
part of machine

// A run that starts where another ends makes one run with it.
pub proof fn runs_join(
  encoder: Encoder,
  bridge: Bridge,
  before: Fix,
  codes: [u32],
  fixes: [Fix],
  more_codes: [u32],
  next: u32?,
  more_fixes: [Fix],
) {
  require is_run(encoder, bridge, before, codes, more_codes.first() else next, fixes)
  require is_run(encoder, bridge, fixes.last() else before, more_codes, next, more_fixes)
  claim is_run(encoder, bridge, before, codes + more_codes, next, fixes + more_fixes)
}
