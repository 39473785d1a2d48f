//! Counts each thread's allocations and frees.
use std::alloc::{GlobalAlloc, Layout, System};
use std::cell::Cell;

thread_local! { static HEAP_CALLS: Cell<usize> = const { Cell::new(0) }; }

fn count() {
    HEAP_CALLS.set(HEAP_CALLS.get() + 1);
}

/// Returns the answer, and whether this thread allocated or freed anything for it.
pub fn watch<T>(call: impl FnOnce() -> T) -> (T, bool) {
    let before = HEAP_CALLS.get();
    let answer = call();
    (answer, HEAP_CALLS.get() != before)
}

struct Counting;

unsafe impl GlobalAlloc for Counting {
    unsafe fn alloc(&self, layout: Layout) -> *mut u8 {
        count();
        System.alloc(layout)
    }

    unsafe fn dealloc(&self, pointer: *mut u8, layout: Layout) {
        count();
        System.dealloc(pointer, layout)
    }
}

#[global_allocator]
static ALLOCATOR: Counting = Counting;

/// Stet's runtime goes around Rust's allocator, so these stand in front of glibc's.
#[cfg(all(target_os = "linux", target_env = "gnu"))]
mod glibc {
    use super::count;
    use std::ffi::c_void;

    extern "C" {
        fn __libc_malloc(size: usize) -> *mut c_void;
        fn __libc_calloc(items: usize, size: usize) -> *mut c_void;
        fn __libc_realloc(block: *mut c_void, size: usize) -> *mut c_void;
        fn __libc_free(block: *mut c_void);
    }

    #[no_mangle]
    unsafe extern "C" fn malloc(size: usize) -> *mut c_void {
        count();
        __libc_malloc(size)
    }

    #[no_mangle]
    unsafe extern "C" fn calloc(items: usize, size: usize) -> *mut c_void {
        count();
        __libc_calloc(items, size)
    }

    #[no_mangle]
    unsafe extern "C" fn realloc(block: *mut c_void, size: usize) -> *mut c_void {
        count();
        __libc_realloc(block, size)
    }

    #[no_mangle]
    unsafe extern "C" fn free(block: *mut c_void) {
        count();
        __libc_free(block)
    }
}
