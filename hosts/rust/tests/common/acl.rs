//! Writes an ACL in the kernel's own format, so that the tests don't need `setfacl`.

use std::ffi::{c_char, c_int, CString};

const VERSION: u32 = 2;

// Who an entry is about. Only one for a named group has an ID.
const OWNER: u16 = 0x01;
const OWNING_GROUP: u16 = 0x04;
const NAMED_GROUP: u16 = 0x08;
const MASK: u16 = 0x10;
const OTHERS: u16 = 0x20;
const NO_ID: u32 = u32::MAX;

// What an entry allows.
const READ: u16 = 4;
const WRITE: u16 = 2;
const SEARCH: u16 = 1;
const NOTHING: u16 = 0;

extern "C" {
    fn setxattr(
        path: *const c_char,
        name: *const c_char,
        value: *const u8,
        size: usize,
        flags: c_int,
    ) -> c_int;
}

/// Gives the folder an ACL, as `setfacl -m g:GROUP:r` would.
pub fn let_group_read(folder: &str, group: u32) {
    let mut acl = VERSION.to_le_bytes().to_vec();
    for (tag, rights, id) in [
        (OWNER, READ | WRITE | SEARCH, NO_ID),
        (OWNING_GROUP, READ | SEARCH, NO_ID),
        (NAMED_GROUP, READ, group),
        (MASK, READ | SEARCH, NO_ID),
        (OTHERS, NOTHING, NO_ID),
    ] {
        acl.extend(tag.to_le_bytes());
        acl.extend(rights.to_le_bytes());
        acl.extend(id.to_le_bytes());
    }

    let (path, name) = (CString::new(folder).unwrap(), c"system.posix_acl_access");
    let status = unsafe { setxattr(path.as_ptr(), name.as_ptr(), acl.as_ptr(), acl.len(), 0) };
    assert_eq!(status, 0, "{}", std::io::Error::last_os_error());
}
