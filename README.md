# Strangers at the Inbox

An HTTP private messaging service. SPEC.md says what it is for, and NOTES.md has its rules.
