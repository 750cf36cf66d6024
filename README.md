# One Screw Left Over

Staff a furniture helpline, and find out which step the caller got wrong.
