#!/usr/bin/env perl
# dpkg merges a list's entries from left to right, so sorting could change what it builds. This
# checks that it doesn't, on every list of two or three entries from a set that dpkg might merge. It
# starts in an empty folder.
use strict;
use warnings;
use FindBin;
use lib $FindBin::Bin;
use Helpers qw(for_each_copy save skip);

eval { require Dpkg::Control; require Dpkg::Deps; 1 }
    or skip("dpkg's Perl modules aren't installed");

# The other packages' bytes sort among foo's.
my @exact = ('foo', 'foo (= 1)', 'foo (= 2)', 'foo:any', 'foo:i386 (= 1)', 'foo [amd64]',
    'foo <stage1>', 'foo (= 1) <!nocheck>', 'foo-data');
my @ranges = (@exact, 'foo (<< 2)', 'foo (>= 1)', 'foo:i386');
my @choices = (@ranges, 'foo | bar', 'bar (>= 1) | foo (<< 2)');

# What dpkg-source makes of a source package's list, or dpkg-gencontrol of a binary package's.
sub built {
    my ($name, $value) = @_;
    my $is_union = Dpkg::Control::Fields::field_get_dep_type($name) eq 'union';
    my @options = $name =~ /^Build-/
        ? (build_dep => 1)
        : (reduce_restrictions => 1, host_arch => 'amd64', build_profiles => []);
    my $list = Dpkg::Deps::deps_parse($value, union => $is_union, @options)
        // die "can't parse $value\n";
    $list->simplify_deps(Dpkg::Deps::KnownFacts->new);
    $list->sort if $is_union;

    # dpkg leaves any other list in its order, which may differ.
    my @groups = map { $_->output } $list->get_deps;
    return join ', ', $is_union ? @groups : sort @groups;
}

sub check_lists {
    my ($name, @entries) = @_;
    my @pairs = map { my $first = $_; map { "$first, $_" } @entries } @entries;
    my @lists = (@pairs, map { my $pair = $_; map { "$pair, $_" } @entries } @pairs);
    my @expected = map { built($name, $_) } @lists;

    save('control', join '', "Source: s\n", map { "\n$name: $_\n" } @lists);
    for_each_copy('control', sub {
        my ($copy, $style) = @_;
        open my $handle, '<', \$copy or die "$!\n";
        Dpkg::Control::HashCore->new->parse($handle, 'copy');
        for my $index (0 .. $#lists) {
            (my $stanza = Dpkg::Control::HashCore->new)->parse($handle, 'copy');
            my $built = built($name, $stanza->{$name});
            $built eq $expected[$index]
                or die "$name: $lists[$index] builds $expected[$index], ",
                    "and its $style copy $built\n";
        }
    });
}

check_lists($_, @exact) for qw(Provides Built-Using Static-Built-Using);
check_lists($_, @ranges) for qw(Enhances Breaks Conflicts Replaces);
check_lists("Build-Conflicts$_", @ranges) for '', '-Arch', '-Indep';
check_lists($_, @choices) for qw(Depends Build-Depends);
