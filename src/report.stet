// What administrators are shown about a batch.
import json { Json }
import server/members { Members }
import ./batch { Batch, Effect, Signature }

pub data BatchJson { id: Text, title: Text, uploaded: SignatureJson, effects: List<Effect> }
pub BatchJson is Json

pub fn BatchJson.new(id: Str, shown: Batch, people: Members) -> BatchJson {
  BatchJson {
    id,
    title: shown.title,
    uploaded: SignatureJson(shown.uploaded, people),
    effects: shown.effects,
  }
}

pub data SignatureJson { by: Text, at: Moment }

fn SignatureJson.new(signature: Signature, people: Members) -> SignatureJson {
  signer = people.get(signature.by) else panic("accounts are disabled, and never removed")
  SignatureJson { by: signer.name, at: signature.at }
}
