# pretendbus

Runs control programs as though they shared one slow priority wire. See SPEC.md.
