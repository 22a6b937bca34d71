// Standard output, with a record for proofs of what's been printed. The report prints beside a
// parallel loop, where `io.printed` can't follow it.
import io

pub unique type Output { pub readonly printed: ProofOnly<List<u8>> }

pub fn Output.new() -> Output { Output { printed: proof_only([]) } }

pub fn Output.print(edit self, text: Str) {
  claim io.printed() == text.bytes
  claim @printed == old @printed + text.bytes

  Stdout.write(text)
  @printed = proof_only(@printed + text.bytes)
}
