// What a client is to the voter, going by the name of its token.
import ./channel { Channel }
import ./refusal { Refusal }

pub type Role = controller(Channel) | operator | observer

pub fn of_token(name: Str) -> Role {
  claim match result {
    :controller(own) => name == own.label
    :operator => name == "operator"
    :observer => name is not ("A" | "B" | "C" | "operator")
  }

  if channel.with_label(name) is some(own) { return :controller(own) }

  if name == "operator" { :operator } else { :observer }
}

// The channel that the client may SUBMIT and ADOPT for.
pub fn Role.own_channel(self) -> Channel {
  match self {
    :controller(own) => own
    :operator => fail Refusal.forbidden
    :observer => fail Refusal.observer
  }
}

// Names the share of the connections that the client draws on.
pub fn Role.share(self) -> Text {
  match self {
    :controller(own) => own.label
    :operator => "operator"
    :observer => "observers"
  }
}
