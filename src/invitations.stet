// Who may join. The operator vouches for a name by inviting it.
part of state

// Only start-up gives a member this role, and all that it allows is inviting.
pub const operator_role = 1

const invitation_lifetime = 7 * 24h

// The SHA-256 of a code. The code itself is never saved.
pub type CodeHash = [u8; 32]

// `name` is spelled as the operator spelled it.
pub data Invitation { name: Text, code: CodeHash, expires_at: Moment }

// Spellings that server/members takes for one name have to share a key, and it has no function for
// that. `unicode.name_key` won't do, since Weiß and Weiss are two members.
fn invitation_key(name: Str) -> Text {
  without_joiners = name.replace("\u{200c}", "").replace("\u{200d}", "")
  unicode.nfc(unicode.fold_simple(unicode.nfc(without_joiners)))
}

// This replaces the name's earlier invitation, if it has one.
pub fn State.invite(edit self, tx: Tx, name: Str, code: CodeHash) {
  require tx.role >= operator_role
  claim @invitations.row(invitation_key(name)) is some(row)
    and row.name == name
    and row.code == code

  invitation = Invitation { name, code, expires_at: tx.now + invitation_lifetime }
  @invitations.put(invitation_key(name), invitation)
}

// Returns the name as the operator spelled it, if this code lets it join now.
pub fn State.invited_name(self, name: Str, code: CodeHash, now: Moment) -> Text {
  claim succeeds == @is_invited(name, code, now)
  claim if succeeds { @invitations.row(invitation_key(name))?.name == result }

  invitation = @invitations.get(invitation_key(name)) else fail not_invited()
  if invitation.code != code or now >= invitation.expires_at { fail not_invited() }
  invitation.name
}

// Call this in the change that adds the member, so that neither is saved without the other.
pub fn State.use_invitation(edit self, tx: Tx, code: CodeHash) {
  claim if succeeds {
    tx.members.get(tx.user_id) is some(member)
      and (old self).is_invited(member.name, code, tx.now)
      and @invitations.row(invitation_key(member.name)) is none
  }

  name = (tx.members.get(tx.user_id) else panic("the member has just been added")).name
  if @invited_name(name, code, tx.now) != name { fail not_invited() }
  @invitations.remove(invitation_key(name))
}

// It's the same whatever was wrong, so that it doesn't show who has been invited.
pub fn not_invited() -> error.Error {
  error.new(403, "joining needs a current invitation for that name", code: "not_invited")
}

spec fn State.is_invited(self, name: Str, code: CodeHash, now: Moment) -> Bool {
  @invitations.row(invitation_key(name)) is some(row) and row.code == code and now < row.expires_at
}
