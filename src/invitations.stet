// Who may join. The operator vouches for a name by inviting it.
part of state

// Only start-up gives a member this role, and all that it allows is inviting.
pub const operator_role = 1

const invitation_lifetime = 7 * 24h

// The SHA-256 of a code. The code itself is never saved.
pub type CodeHash = [u8; 32]

// `name` is spelled as the operator spelled it.
pub data Invitation { name: Text, code: CodeHash, expires_at: Moment }

data InvitationIndexes { name: store.Index<Text> }

// By `invitee_key`. This isn't unique, since earlier releases gave Işık and IŞIK a code each.
InvitationIndexes is store.Indexes<Text, Invitation> {
  fn add_keys(edit self, key: Text, _invitation: Invitation) { @name.add(with_one_i(key)) }
}

// Returns the keys of the invitations for this name, however they spell it.
fn State.invitation_keys(self, name: Str) -> List<Text> {
  claim every key: Text {
    result.has(key) == (@invitations.row(key) is not none and is_key_for(key, name))
  }

  @invitations.all_with_key(it => it.name, invitee_key(name)).keys()
}

// This replaces the name's earlier invitations, if it has any.
pub fn State.invite(edit self, tx: Tx, name: Str, code: CodeHash) {
  require tx.role >= operator_role
  claim @invitations.row(case_key(name)) is some(row) and row.name == name and row.code == code

  // No earlier code for that name is left.
  claim every key: Text {
    if is_key_for(key, name) and @invitations.row(key) is some(row) { row.code == code }
  }

  // It removes no other name's, and leaves this one with an invitation.
  claim every key: Text {
    if (old self).invitations.row(key) is not none and @invitations.row(key) is none {
      is_key_for(key, name)
    }
  }

  claim @invitations.count_by(it => it.name, invitee_key(name)) > 0

  for key in @invitation_keys(name) { @invitations.remove(key) }
  invitation = Invitation { name, code, expires_at: tx.now + invitation_lifetime }
  @invitations.put(case_key(name), invitation)
}

// Returns the name as the operator spelled it, if this code lets it join now.
pub fn State.invited_name(self, name: Str, code: CodeHash, now: Moment) -> Text {
  claim succeeds == (any key: Text { is_key_for(key, name) and @is_invited(key, code, now) })
  claim if succeeds {
    any key: Text {
      is_key_for(key, name)
        and @is_invited(key, code, now)
        and @invitations.row(key)?.name == result
    }
  }

  for key in @invitation_keys(name) {
    invitation = @invitations.get(key) else panic("an index has only rows that are there")
    if invitation.admits(code, now) { return invitation.name }
  }

  fail not_invited()
}

fn Invitation.admits(self, code: CodeHash, now: Moment) -> Bool {
  @code == code and now < @expires_at
}

// Call this in the change that adds the member, so that neither is saved without the other.
pub fn State.use_invitation(edit self, tx: Tx, code: CodeHash) {
  claim if succeeds {
    tx.members.get(tx.user_id) is some(member)
      and (old self).is_invited(case_key(member.name), code, tx.now)
      and @invitations.row(case_key(member.name)) is none
  }

  name = (tx.members.get(tx.user_id) else panic("the member has just been added")).name
  invitation = @invitations.get(case_key(name)) else fail not_invited()
  if invitation.name != name or not invitation.admits(code, tx.now) { fail not_invited() }
  @invitations.remove(case_key(name))
}

// It's the same whatever was wrong, so that it doesn't show who has been invited.
pub fn not_invited() -> error.Error {
  error.new(403, "joining needs a current invitation for that name", code: "not_invited")
}

// This doesn't call `invitee_key`, or a slip there would change the claims along with the code.
spec fn is_key_for(key: Str, name: Str) -> Bool { with_one_i(key) == with_one_i(case_key(name)) }

spec fn State.is_invited(self, key: Text, code: CodeHash, now: Moment) -> Bool {
  @invitations.row(key) is some(row) and row.code == code and now < row.expires_at
}
