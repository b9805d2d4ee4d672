//! Keeps README.md's example the same as the one that's built. test/hosts.sh checks what it prints.

#[test]
fn the_readme_shows_the_whole_example() {
    let example = include_str!("../examples/one_module.rs");
    assert!(include_str!("../../../README.md").contains(&format!("```rust\n{example}```\n")));
}
