#!/usr/bin/env perl
# Builds small packages with dpkg's own tools, whose parsers are stricter than the Perl one that
# dpkg.pl asks. It starts in an empty folder.
use strict;
use warnings;
use File::Path qw(make_path);
use FindBin;
use lib $FindBin::Bin;
use Helpers qw(for_each_copy save skip);

system('{ dpkg-deb --version && dpkg-gencontrol --version; } > /dev/null 2>&1') == 0
    or skip("dpkg-dev isn't installed");

# Returns what a command prints, and dies if it fails.
sub run {
    my ($command) = @_;
    my $output = `$command 2> errors`;
    $? == 0 or die "$command failed:\n", `cat errors`;
    return $output;
}

umask 022;
make_path('foo/debian/tmp/DEBIAN');
chdir 'foo' or die "foo: $!\n";

my $maintainer = 'Ann Example <ann@example.org>';
my $signature = " -- $maintainer  Mon, 01 Jan 2024 00:00:00 +0000\n";
save('debian/changelog', "foo (1.0) unstable; urgency=low\n\n  * First.\n\n$signature");

my $source = "Source: foo\nSection: misc\nPriority: optional\nMaintainer: $maintainer\n";
my $package = "Package: foo\nArchitecture: all\nDescription: short\n long\n";
my $binary = "${package}Version: 1.0\nMaintainer: $maintainer\n";
my $binary_path = 'debian/tmp/DEBIAN/control';

my @list_names =
    qw(Pre-Depends Depends Recommends Suggests Enhances Breaks Conflicts Replaces Provides);

# Every kind of list, each with packages of its own so that dpkg finds none redundant.
sub lists {
    my ($prefix, $count, $separator) = @_;
    my $text = '';
    for my $name (@list_names) {
        my @groups = map { lc "$name$_ (= 1)" } reverse 1 .. $count;
        $text .= "$prefix$name: " . join($separator, @groups) . "\n";
    }
    return $text;
}

# Builds a package from a control file, and returns its fields, with each list's groups sorted.
sub built_from {
    my ($path, $text) = @_;
    save($path, $text);
    run('dpkg-gencontrol') if $path eq 'debian/control';
    run('dpkg-deb --build -Znone debian/tmp ..');

    # dpkg-deb only evens out the spacing of fields that it's asked for by name.
    my @names = grep { $_ ne 'Installed-Size' } run("cat $binary_path") =~ /^([-\w]+):/mg;
    my $fields = run("dpkg-deb --field ../foo_1.0_all.deb @names");
    $fields =~ s/^$_: \K(.*)/join ', ', sort split ', ', $1/me for @list_names;
    return $fields;
}

sub check_same_package {
    my ($path, $text) = @_;
    my $before = built_from($path, $text);
    for_each_copy($path, sub {
        my ($copy, $style) = @_;
        my $which = "the $style copy of:\n$text";
        my $after = eval { built_from($path, $copy) } // die "$@for $which";
        $before eq $after or die "another package is built from $which";
    });
}

# A copy builds the same package as its file, whatever its lists' widths and line breaks.
for my $count (2, 9) {
    check_same_package($binary_path, $binary . lists('', $count, $_)) for ',', ",\n ", "\n , ";
    for my $separator (',', ",\n ", ",\n# why\n ") {
        check_same_package('debian/control', "$source\n$package" . lists($_, $count, $separator))
            for '', 'XB-';
    }
}

# So does one in which some kind of field quotes a list of the source package's, short or wide.
my %quoting = (
    'Build-Depends' => "XB-Depends: QUOTE\n",
    'Build-Depends-Arch' => "Depends: zz,\n QUOTE | yy\n",
    'Build-Depends-Indep' => " Built with QUOTE.\n",
    'Build-Conflicts' => "XB-Note: a\n# b\n Not with QUOTE.\n",
    'Build-Conflicts-Arch' => "Homepage: https://example.org/?QUOTE\n",
    'Build-Conflicts-Indep' => "XB-Breaks: zz,\n QUOTE\n",
);
for my $name (sort keys %quoting) {
    my $lines = $quoting{$name} =~ s/QUOTE/\${S:$name}/r;
    check_same_package('debian/control', "$source$name: $_\n\n$package$lines")
        for 'bb,aa', join ', ', map { "a-long-name-$_" } reverse 1 .. 9;
}

# Every kind of control file that dpkg writes is accepted. A binary-only rebuild has the most
# fields, and this many packages make dpkg fold its list of them.
make_path('debian/source');
save('debian/source/format', "3.0 (native)\n");
save('debian/control', join "\n",
    "${source}Uploaders: $maintainer,\n Bo <bo\@example.org>\nBuild-Depends: dpkg,\n perl\n",
    $package . lists('', 9, ",\n "),
    map { $package =~ s/foo/foo-with-a-long-name-$_/r } 1 .. 50);
run('dpkg-source --build .');

save('debian/changelog',
    "foo (1.0+b1) unstable; urgency=low, binary-only=yes\n\n  * Rebuilt. Closes: #1\n\n$signature\n"
        . run('cat debian/changelog'));
run($_) for 'rm debian/files', 'dpkg-gencontrol -pfoo', 'dpkg-deb --build -Znone debian/tmp ..',
    'dpkg-genbuildinfo --build=binary --always-include-kernel --always-include-path -O../buildinfo',
    'dpkg-genchanges --build=binary -O../changes';
run("\"\$PROGRAM\" $_") for $binary_path, '../foo_1.0.dsc', '../changes', '../buildinfo';

# dpkg-source unpacks a tall .dsc, and writes the same lists for a tall debian/control.
save('../tall.dsc', run('"$PROGRAM" --tall ../foo_1.0.dsc'));
run('dpkg-source --extract ../tall.dsc ../unpacked');
run('"$PROGRAM" --tall --write ../unpacked');
run('cd .. && dpkg-source --build unpacked');
run('grep -x "Build-Depends: dpkg, perl" ../foo_1.0.dsc');
