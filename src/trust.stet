// What the owner vouches for, by `fit`'s options. Each lifts one refusal, and no other.
import cli

pub data Trust {
  paper: Bool = false,  // accept patch 1 as it reads, once you have measured it again
  grays: Bool = false,  // accept grays that all read neutral, once black-only grays are off
}

Trust is cli.Cli { paper as "--trust-paper", grays as "--trust-grays" }
